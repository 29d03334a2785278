@import "stet/look";

@palette { color: #17666b; gray: warm }

:root {
  --font-size: 16px;
  --font-heading: "Iowan Old Style", "Palatino Linotype", Georgia, "DejaVu Serif", serif;
  --radius: 10px;

  --table: light-dark(#f1ebdf, #171a1a);
  --machine: #17494d;
  --amber: #f4b942;

  /* These are for what's drawn on paper. */
  --paper: light-dark(#fffdf6, #2a2e2d);
  --ink: light-dark(#1c2f31, #f3eee2);
  --pencil: light-dark(#6b675d, #b0aca1);
  --faint: light-dark(#dcd4c2, #4d5350);
  --right: light-dark(#1c7357, #6fd3ae);
  --wrong: light-dark(#b83e24, #ff9478);
  --guide: light-dark(#9a6400, #f4b942);
  --highlight: light-dark(#fdf0cc, #463e27);
}

html, body { background: var(--table) }
h2 { font-family: var(--font-heading); font-size: clamp(1.15rem, 4vw, 1.5rem) }
.segmented { background: color-mix(in srgb, var(--faint) 55%, transparent) }
h1, h2, h3, p, figure { margin: 0 }

.paper {
  --background: var(--paper);
  background: var(--paper);
  color: var(--ink);
  border-radius: 8px;
  padding: clamp(1rem, 3vw, 1.75rem);
  box-shadow: 0 1px 2px #0002, 0 10px 28px -14px #0004;
}

.eyebrow {
  color: var(--pencil);
  font: 600 0.72rem/1.4 var(--font-sans);
  letter-spacing: 0.08em;
  text-transform: uppercase;
}

@media (prefers-reduced-motion: reduce) {
  * { animation: none !important; transition: none !important }
}

/* The machine under the paper, and its keys. */
.machine {
  position: relative;
  padding: 1.1rem clamp(0.5rem, 2vw, 1.5rem) 0.7rem;
  border-radius: 14px 14px 28px 28px;
  background: linear-gradient(#ffffff14, #0000001f), var(--machine);
  box-shadow: 0 -4px 10px -4px #0005, inset 0 2px 0 #fff2, 0 14px 24px -14px #0008;
  user-select: none;
  -webkit-user-select: none;
}

.key {
  min-width: 0;
  background: linear-gradient(#fffaf0, #e8dfcb);
  color: #1c2f31;
  box-shadow: 0 4px 0 #a89e87, 0 7px 8px #0005;
  text-align: center;
  cursor: pointer;
  transition: translate 50ms, box-shadow 50ms;
}

.key.down { background: var(--amber); translate: 0 4px; box-shadow: 0 0 16px #f4b94277 }
