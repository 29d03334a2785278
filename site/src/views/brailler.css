.keys { display: flex; justify-content: center; align-items: end; gap: 1.8cqw; touch-action: none }

.dot {
  display: grid;
  align-content: space-between;
  justify-items: center;
  flex: 0 1 4.3rem;
  height: 6.6rem;
  padding: 1rem 0 0.8rem;
  border-radius: 2.2rem 2.2rem 1.3rem 1.3rem;
}

/* The middle fingers are the longest. */
.dot:nth-child(2), .dot:nth-child(6) { margin-bottom: 0.6rem }

.ringed { outline: 3px solid var(--amber); outline-offset: 2px }
.dot b { font: 1.7rem/1 var(--font-heading) }
.dot span { font-size: 0.85rem; font-weight: 600; opacity: 0.75 }

.middle { display: grid; justify-items: center; gap: 0.6rem; flex: 0 1 9rem }
.preview { --cell-width: 2.6rem; --faint: #fff3; color: var(--amber); background: #0004; border-radius: 8px }
.bar { width: 100%; height: 2.6rem; border-radius: 1.3rem; font-size: 0.9rem; font-weight: 600 }
.bar.ready { background: var(--amber) }
.foot { display: flex; justify-content: center; align-items: center; gap: 1.4cqw; max-width: 38rem; margin: 0.9rem auto 0 }
.command { display: grid; place-items: center; flex: 0 1 2.75rem; height: 2.2rem; border-radius: 0.8rem; touch-action: manipulation }
.command:active { background: var(--amber) }
label { flex: none; margin: 0 auto; color: #dcebe9; font-size: 0.85rem; --primary: #c98a10 }

@media (pointer: coarse) {
  .dot span { display: none }
}

@container (max-width: 520px) {
  .keys { display: grid; grid-template-columns: repeat(6, 1fr); gap: 0.9rem 0.5rem }
  .dot { height: 5rem; outline-offset: 0 }
  .middle { order: 1; grid-column: 2 / 6; grid-template-columns: auto 1fr; align-items: center }
  .preview { --cell-width: 1.9rem }
}
