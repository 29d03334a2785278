.verdict {
  flex: 1;
  contain: size;
  margin-top: 0.3rem;
  padding: 0.3rem clamp(0.6rem, 2cqw, 1.1rem);
  border-radius: 10px;
  background: color-mix(in srgb, var(--wrong) 8%, transparent);
  overflow-y: auto;
  scrollbar-width: thin;
}

h3 { color: var(--wrong); font-size: 1rem }
hgroup { display: flex; flex-wrap: wrap; align-items: baseline; column-gap: 0.8rem }
hgroup p { min-width: 0; color: var(--ink); font: 0.95rem/1.3 var(--font-heading); overflow-wrap: anywhere }

.right { display: grid; place-content: center; background: color-mix(in srgb, var(--right) 12%, transparent) }
.right h3 { color: var(--right); font-size: 1.2rem }

ol { display: grid; grid-template-columns: repeat(auto-fill, minmax(min(20rem, 100%), 1fr)); gap: 0 1.5rem; margin: 0.3rem 0 0; padding: 0; list-style: none }
li { margin: 0; border-top: 1px solid var(--faint) }
button { --cell-width: 2.3rem; display: flex; align-items: center; gap: 0.5rem; width: 100%; padding: 0.2rem 0; text-align: start; white-space: normal }
button :global(.comparison) { --cell-width: 2.3rem }
.words { flex: 1; display: grid; font-size: 0.85rem; line-height: 1.3 }
.needed { color: var(--right) }
