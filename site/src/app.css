.app { max-width: 76rem; margin: 0 auto; padding: 0 clamp(0.6rem, 3vw, 2rem) 1.5rem }
header { display: flex; flex-wrap: wrap; align-items: center; gap: 0 0.7rem; padding: 0.9rem 0 clamp(0.5rem, 2vw, 1.6rem) }
h1 { font-size: 1.35rem }
.motto { margin: 0 auto 0 0.6rem; color: var(--pencil); font: italic 0.95rem var(--font-heading) }
h1 span { font-weight: 400; color: var(--pencil) }
.logo { --cell-width: 1.6rem; color: var(--amber); background: var(--machine); border-radius: 6px }

/* The desk takes what's left of the window, so the keys have one place whatever is on the paper. */
.fitted { display: flex; flex-direction: column; height: 100svh; padding-bottom: 0.25rem }
.fitted main { flex: 1 }
.fitted main, .fitted .screen { display: grid }

.course { display: grid; grid-template-columns: 14.5rem minmax(0, 1fr); gap: 0.6rem 2.2rem }

@media (max-width: 1100px) {
  h1 { margin-right: auto }
  .motto { display: none }
}

@media (max-width: 900px) {
  .course { grid-template-columns: minmax(0, 1fr) }
}

/* The four tabs share one row on a phone. */
@media (max-width: 480px) {
  header :global([role=tablist]) { flex: 1 0 100%; justify-content: space-between; gap: 0.4rem }
  header :global([role=tab]) { font-size: min(0.9rem, 3.75vw) }
}

@media print {
  header { display: none }
}
