.note { display: grid; gap: 1rem; max-width: 56rem; margin: 0 auto; container-type: inline-size }
input { height: 3.6rem; font: clamp(1.1rem, 4cqw, 1.6rem) var(--font-heading) }

@media print {
  hgroup { display: none }
}
