#desk { outline: none }

.sheet {
  margin-inline: clamp(0.4rem, 3cqw, 2rem);
  padding-block: 0.9rem;
  border-radius: 6px 6px 0 0;
}

.fitted, .fitted .sheet { flex: 1; display: flex; flex-direction: column }
.fitted .sheet { padding-block: 0.4rem 0.6rem }

.margin { display: flex; align-items: center; column-gap: 0.5rem }
.full { flex: 1; color: var(--wrong); font-size: 0.85rem; font-weight: 600; line-height: 1.1 }
