/* A character is 2.36 times as high as a cell is wide. Sizing the cells by a container
   would have Chromium restyle them all at every chord. */
.room {
  --cell-width: clamp(1.4rem, min(4.2vw, 3.9svh), 2.1rem);
  --print-height: calc(var(--cell-width) * 0.8);
  --row-height: calc(var(--cell-width) * 2.36);
  position: relative;
  flex: 6;
  min-height: var(--row-height);
}

/* Only whole rows show. */
.rows {
  position: absolute;
  inset: 0 0 auto;
  display: flex;
  flex-direction: column;
  height: round(down, 100% + 0.5px, var(--row-height));
  padding-left: 2px;
  overflow-y: auto;
  scrollbar-width: thin;
  cursor: text;
  user-select: none;
  -webkit-user-select: none;
}

.written, .word { display: flex; flex: none; flex-wrap: wrap; align-content: start; max-width: 100% }
.written:last-child { flex-grow: 1 }
.character { position: relative; height: var(--row-height) }
.cells { display: flex }

.print {
  display: grid;
  place-content: center;
  height: var(--print-height);
  font: calc(var(--cell-width) * 0.58) / 1 var(--font-heading);
}

.place {
  position: relative;
  display: grid;
  place-items: center;
  width: calc(var(--cell-width) * 1.12);
  height: calc(var(--cell-width) * 1.56);
  scroll-margin-top: var(--print-height);
}

.place :global(.cell) { border-radius: 14% / 9%; background: color-mix(in srgb, var(--faint) 24%, transparent) }
.row-end { color: var(--pencil); font-size: calc(var(--cell-width) * 0.6) }
#cursor::before { content: ""; position: absolute; inset: 0 auto 0 -1.5px; width: 3px; border-radius: 2px; background: var(--guide) }

.unread { --tone: var(--wrong); color: var(--tone) }
.waiting { --tone: var(--guide) }
.unread .place :global(.cell) { background: color-mix(in srgb, var(--tone) 14%, transparent) }

.differs, .gap { border-radius: 14% / 9%; outline: 2px solid var(--wrong); outline-offset: -2px }

.gap {
  position: relative;
  display: grid;
  place-items: center;
  align-self: end;
  min-width: var(--cell-width);
  height: calc(var(--cell-width) * 1.56);
  padding-inline: 3px;
  outline-style: dashed;
}

/* Each takes the clicks on the print above it, since one character's print can span several. */
.place::after, .gap::after { content: ""; position: absolute; inset: auto 0 100%; height: var(--print-height) }

.tag { padding: 1px 3px; border-radius: 1em; background: var(--wrong); color: var(--paper); font-size: 0.62rem; line-height: 1; white-space: nowrap }
.differs .tag { position: absolute; top: -0.8em; right: -0.4em; z-index: 1 }

.plain-text {
  flex: 2;
  min-height: 1.3em;
  contain: size;
  margin-top: 0.3rem;
  box-shadow: 0 -1px 0 var(--faint);
  overflow-y: auto;
  scrollbar-width: thin;
  font: clamp(1rem, 3cqw, 1.25rem) / 1.3 var(--font-heading);
  white-space: pre-wrap;
  overflow-wrap: anywhere;
}

/* An empty last row would have no line to scroll to. */
#place-in-text:empty::after { content: "\200b" }

/* Chromium scrolls only to the top of a box that has no width, as at a row's end. */
#place-in-text { padding-right: 1px; margin-right: -1px }
