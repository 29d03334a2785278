section { min-width: 0; outline: none }
h3 { margin-right: auto; font: italic 1.4rem var(--font-heading); overflow-wrap: anywhere }

.pattern {
  --cell-width: 100%;
  display: grid;
  gap: 0.8rem;
  overflow-x: auto;
  padding: 1.5rem 0.8rem;
  border: 1px solid var(--faint);
  border-radius: 10px;
}

.pattern div { display: grid; grid-auto-flow: column; grid-auto-columns: minmax(0, 1fr); gap: 3px; min-width: 36rem }
figure :global(.cell) { border-radius: 5px; outline: 1px solid var(--faint); background: var(--paper) }
figcaption { color: var(--pencil); font-family: var(--font-heading); text-align: center }

/* A slate has a window for each cell. If it has to scroll, it starts at the right, as writing does. */
.slate { direction: rtl; background: var(--machine) }
.slate figcaption { color: #dcebe9 }
.slate div { direction: ltr }

@media print {
  .paper { box-shadow: none }
  footer, .segmented { display: none }
  .slate { background: none }
  .slate figcaption { color: inherit }
}
