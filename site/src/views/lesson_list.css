nav { display: grid; gap: 0.2rem; align-content: start }

button {
  display: flex;
  align-items: center;
  gap: 0.25rem;
  padding: 0.65rem 0.7rem;
  border-radius: 10px;
  white-space: nowrap;
}

button:hover { background: color-mix(in srgb, var(--paper) 55%, transparent) }
button[aria-current] { background: var(--paper); box-shadow: 0 1px 3px #0002; font-weight: 600 }

.ordinal { width: 1.2rem; color: var(--pencil); font-family: var(--font-heading) }
.title { flex: 1; padding-right: 0.3rem; font-size: 0.95rem }

.mark {
  display: grid;
  place-items: center;
  width: 1.45rem;
  height: 1.45rem;
  border-radius: 50%;
  color: color-mix(in srgb, var(--pencil) 55%, transparent);
  font-size: 0.75rem;
}

.passed { background: var(--right); color: var(--paper) }

/* On a narrow screen, each lesson shrinks to its number over two dots. */
@media (max-width: 900px) {
  nav { grid-template-columns: repeat(9, minmax(0, 1fr)) }
  button { position: relative; flex-wrap: wrap; justify-content: center; gap: 0 3px; padding: 0.3rem 0 0.5rem }
  .ordinal { width: 100%; text-align: center }
  .title { position: absolute; width: 1px; overflow: hidden; opacity: 0 }
  .mark { width: 6px; height: 6px; font-size: 0 }
  .mark:not(.passed) { background: var(--faint) }
  .mark :global(svg) { display: none }
}
