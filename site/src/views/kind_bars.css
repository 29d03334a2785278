.kinds { display: grid; gap: 0.6rem; margin: 0; padding: 0; list-style: none }
li { display: grid; grid-template-columns: 1fr auto; gap: 0.15rem; font-size: 0.95rem }
.length { grid-column: 1 / -1; height: 6px; border-radius: 3px; background: var(--wrong) }
