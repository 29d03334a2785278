.cell { display: block; width: var(--cell-width, 2.5rem); height: auto; flex: none }
circle { fill: var(--faint) }
.raised circle { fill: currentColor; filter: drop-shadow(0.4px 0.9px 0.4px #0005) }

/* A glint makes a dot look embossed. */
ellipse { fill: #fff5 }

text { font: 600 8.5px var(--font-sans); text-anchor: middle; fill: var(--pencil) }
.numbered g:not(.raised) circle { fill: none; stroke: var(--faint) }
.marked { color: var(--wrong) }
.marked text { fill: var(--wrong) }
.raised text { fill: var(--paper) }
.numbered .marked:not(.raised) circle { stroke: var(--wrong); stroke-dasharray: 2.4 1.7 }
