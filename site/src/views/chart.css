.chart {
  display: grid;
  grid-template-columns: repeat(10, minmax(0, 1fr));
  gap: 0.4rem;
  margin: 0;
  padding: 0;
  list-style: none;
}

li {
  display: grid;
  grid-template-rows: auto 2rem 1fr;
  place-items: center;
  padding: 0.4rem 0.1rem;
  border: 1px solid var(--faint);
  border-radius: 8px;
  text-align: center;
}

span { color: var(--pencil); font-size: 0.75rem; line-height: 1.2 }
b { color: var(--ink); font: 1.3rem var(--font-heading) }

li:has(small) { --tone: var(--right); background: color-mix(in srgb, var(--tone) 9%, transparent) }
li:has(.shaky) { --tone: var(--wrong) }
small { color: var(--tone); font-size: 0.75rem; font-weight: 600 }

.pair { display: flex; align-items: center; gap: 0.3rem; padding: 0.4rem 0.8rem; border: 1px solid var(--faint); border-radius: 8px }
.pair :global(.cell) { border-radius: 14% / 9%; background: color-mix(in srgb, var(--faint) 24%, transparent) }
figcaption { display: grid; margin-left: 0.5rem; color: var(--pencil); font-size: 0.85rem; line-height: 1.3 }
strong { color: var(--ink) }

@media (max-width: 700px) {
  .chart { grid-template-columns: repeat(5, minmax(0, 1fr)) }
}
