.machine { display: grid; gap: 0.7rem; padding-bottom: 1.4rem }
.bank { --across: 13; display: flex; flex-wrap: wrap; justify-content: center; gap: 0.7rem 5px }
.others { --across: 21 }

.key {
  flex: 0 0 calc(100% / var(--across) - 5px);
  height: 2.5rem;
  border-radius: 9px;
  font: 1.15rem/1 var(--font-heading);
}

.key:active { background: var(--amber) }
.broad { flex-basis: calc(200% / var(--across) - 5px); font: 600 0.85rem var(--font-sans) }

@container (max-width: 620px) {
  .bank { --across: 9 }
  .others { --across: 11 }
}
