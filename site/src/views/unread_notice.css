.alert { display: flex; flex-wrap: nowrap; align-items: center; gap: 0.6rem; margin-bottom: 0.5rem; padding: 0.35rem 0.7rem }
p { flex: 1; font-size: 0.85rem; line-height: 1.3 }

@media print {
  .alert { display: none }
}
