/* Its height doesn't follow what's said, so the keys never move under a finger. */
.coach {
  display: flex;
  align-items: center;
  gap: 1rem;
  min-height: 6.9rem;
  margin-top: 0.7rem;
  padding: 0.4rem 1.1rem;
  border-radius: 10px;
  background: color-mix(in srgb, var(--faint) 24%, transparent);
}

.speech { display: flex; flex: 1; align-items: center; gap: clamp(0.6rem, 3cqw, 1.4rem) }
h3 { font-size: 1.1rem }
h3 kbd { padding: 0.15em 0.5em; font-size: 0.9rem; color: var(--ink); background: var(--paper) }
p { color: var(--pencil); font-size: 0.95rem }

.correcting { background: color-mix(in srgb, var(--wrong) 8%, transparent) }
.correcting h3 { color: var(--wrong) }
.correcting p { color: var(--ink) }

@media (pointer: coarse) {
  kbd, .home-row { display: none }
}

@container (max-width: 520px) {
  .coach { min-height: 8.5rem; padding-inline: 0.6rem }
  h3 { font-size: 0.95rem }
  p { font-size: 0.85rem; line-height: 1.3 }
}

.brief { min-height: 4.4rem; margin-top: 0.3rem; padding-block: 0.2rem }
