/* The height doesn't follow the line, so the keys stay put. A character is 2.36 times as high as a
   cell is wide. */
.line {
  --height: clamp(8rem, 24cqw, 11.5rem);
  --roomy-width: clamp(min(1.5rem, 6.6cqw), (82cqw - 2.5rem) / var(--cells), 4.6rem);
  --cell-width: min(var(--roomy-width), var(--height) / 2.36);
  display: flex;
  flex-wrap: wrap;
  place-content: center;
  row-gap: 0.25rem;
  height: var(--height);
}

/* A long line takes two rows. */
.long { --roomy-width: clamp(min(1.4rem, 6.2cqw), 4.4cqw, 2.3rem) }

/* On a phone, a message can take three. */
@container (max-width: 520px) {
  .tall { --height: 10.5rem }
}

.room { flex: 1; display: grid; align-items: center; min-height: 3.6rem; container-type: size }

.room .line {
  --cell-width: min(var(--roomy-width), (100cqh - 5px) / 2.36);
  --row-height: calc(var(--cell-width) * 2.36 + 4px);
  place-content: start;
  row-gap: 0;
  height: auto;
  max-height: round(down, 100cqh, var(--row-height));
  overflow-y: auto;
  scrollbar-width: thin;

  /* The current row goes to the top, so that the rows to come are in sight. */
  scroll-padding-bottom: calc(100% - var(--row-height));
}

/* A character's underline goes in the gap below it. */
.room .character { margin-bottom: 4px }

.word { display: flex; flex-wrap: wrap }
.cells { display: flex; gap: calc(var(--cell-width) * 0.12) }

/* A beginner needs to see where one cell ends and the next begins. */
.cells :global(.cell) { border-radius: 14% / 9%; background: color-mix(in srgb, var(--faint) 24%, transparent) }

.character {
  padding: calc(var(--cell-width) * 0.06);
  padding-top: 0;
  border-radius: 8px;
  text-align: center;
}

.current { background: var(--highlight); box-shadow: 0 3px 0 var(--amber) }

.print {
  display: grid;
  place-content: center;
  height: calc(var(--cell-width) * 0.8);
  font: calc(var(--cell-width) * 0.58) / 1 var(--font-heading);
}

.print small { font: calc(var(--cell-width) * 0.3) var(--font-sans); color: var(--pencil) }
.done .print { color: var(--right) }
.slipped .print { color: var(--wrong); text-decoration: underline dotted 2px }
.guide { color: var(--guide) }
.character:not(.current) .guide { opacity: 0.45 }
.embossed { animation: emboss 160ms ease-out }

@keyframes emboss {
  from { scale: 0.8; opacity: 0.3 }
}
