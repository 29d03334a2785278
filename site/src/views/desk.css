#desk { outline: none }

.paper {
  margin-inline: clamp(0.4rem, 3cqw, 2rem);
  padding-block: 0.9rem;
  border-radius: 6px 6px 0 0;
}

.fitted, .fitted .paper { flex: 1; display: flex; flex-direction: column }
.fitted .paper { padding-block: 0.4rem 0.6rem }

.count { display: flex; align-items: center }
.count button { margin-left: auto }
.full { color: var(--wrong); font-size: 0.85rem; font-weight: 600; line-height: 1.1 }
.judgment { flex: 8; display: flex; flex-direction: column; min-height: 6.4rem }
.judgment:has(:global(.coach)) { flex-grow: 24 }
