hgroup { margin-right: auto }
.findings { display: flex; flex-wrap: wrap; gap: 1.5rem 3rem }
.pairs { flex: 4 1 34rem; min-width: 0 }
.totals { flex: 1 1 13rem; display: grid; gap: 0.6rem; align-content: start; padding-top: 0.7rem }
