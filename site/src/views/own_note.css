.note { display: grid; gap: 1rem; max-width: 56rem; margin: 0 auto; container-type: inline-size }
input { height: 3.6rem; font: clamp(1.1rem, 4cqw, 1.6rem) var(--font-heading) }

.at-desk { display: flex; flex-direction: column; width: 100% }
.margin { display: flex; flex-wrap: wrap; justify-content: space-between; align-items: center; column-gap: 1rem }
.how-far { flex: 1; display: grid; grid-template-columns: 1fr 4.6rem; align-items: center; text-align: end }
progress { width: 100% }

.tools { display: grid; grid-template-columns: auto 1fr auto; align-items: center; gap: 0.3rem }
.meant { margin-bottom: 0.2rem; font: clamp(0.85rem, 2.4cqw, 1.1rem) / 1.25 var(--font-heading); overflow-wrap: anywhere }

@container (max-width: 520px) {
  .margin { column-gap: 0 }
  .how-far { order: 1; flex-basis: 100% }
}

/* In a short window, the rows need the room. */
@media (max-height: 50rem) {
  .at-desk hgroup { display: none }
}

@media print {
  hgroup { display: none }
}
