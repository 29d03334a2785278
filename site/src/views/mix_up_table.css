.named { --cell-width: 1.4rem; display: inline-flex; align-items: center; gap: 0.5rem; vertical-align: middle }
