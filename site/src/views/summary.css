.summary { display: grid; gap: 1.5rem; outline: none }
header { display: flex; flex-wrap: wrap; align-items: center; gap: 0.5rem 1.5rem }
header h3 { font-size: 1.25rem }
hgroup p { color: var(--pencil) }
.score { font: 3.6rem/1 var(--font-heading); color: var(--guide) }
.score.passed { color: var(--right) }

.details { display: flex; flex-wrap: wrap; gap: 1.5rem 2.5rem; padding-block: 1.5rem; border-block: 1px solid var(--faint) }
.mistakes { flex: 1 1 13rem; display: grid; gap: 0.5rem; align-content: start }
.lines { flex: 3 1 24rem; display: flex; flex-wrap: wrap; align-content: start; gap: 1rem 2rem; margin: 0; padding: 0 }
.lines li { display: flex; flex-wrap: wrap; gap: 4px }

.written { --cell-width: 1.45rem; display: grid; align-content: end; text-align: center; font-family: var(--font-heading) }
.written div { display: flex; gap: 4px }
.slipped { color: var(--wrong) }
.slipped span { text-decoration: underline dotted 2px }
