.app { max-width: 76rem; margin: 0 auto; padding: 0 clamp(0.6rem, 3vw, 2rem) 1.5rem }
header { display: flex; flex-wrap: wrap; align-items: center; gap: 0.4rem 0.7rem; padding: 0.9rem 0 1.1rem }
h1 { font-size: 1.35rem; margin-right: auto }
h1 span { font-weight: 400; color: var(--pencil) }
.logo { --cell-width: 1.6rem; color: var(--amber); background: var(--machine); border-radius: 6px }

.course { display: grid; grid-template-columns: 14.5rem minmax(0, 1fr); gap: 0.6rem 2.2rem }

@media (max-width: 900px) {
  .course { grid-template-columns: minmax(0, 1fr) }
}

@media print {
  header { display: none }
}
