.chart {
  display: grid;
  grid-template-columns: repeat(10, minmax(0, 1fr));
  gap: 0.4rem;
  margin: 0;
  padding: 0;
  list-style: none;
}

li {
  display: grid;
  grid-template-rows: auto 1fr auto;
  place-items: center;
  padding: 0.4rem 0.1rem;
  border: 1px solid var(--faint);
  border-radius: 8px;
  text-align: center;
}

span { color: var(--pencil); font-size: 0.75rem; line-height: 1.2 }
b { color: var(--ink); font: 1.3rem var(--font-heading) }

@media (max-width: 700px) {
  .chart { grid-template-columns: repeat(5, minmax(0, 1fr)) }
}
