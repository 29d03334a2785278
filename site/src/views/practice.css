.practice { display: grid; grid-template-columns: minmax(0, 1fr); gap: 0.8rem; align-content: start; container-type: inline-size }
header { display: grid; grid-template-columns: 1fr auto; align-items: center; gap: 0.2rem 1rem }
.tip { grid-column: 1 / -1; color: var(--pencil); font-size: 0.95rem }

.margin { display: flex; justify-content: space-between; align-items: center; gap: 1rem; height: 1.6rem }
.eyebrow { flex: none }
.reason { margin-right: auto; padding: 0.1rem 0.7rem; border-radius: 1rem; background: var(--highlight); font-size: 0.82rem }

/* The line before gets only the room that the reason leaves. */
.previous {
  flex: 1;
  overflow: hidden;
  text-align: end;
  text-overflow: ellipsis;
  white-space: nowrap;
  color: var(--right);
  font-family: var(--font-heading);
  animation: feed 400ms ease-out;
}

/* A reason may wrap. There's always room for three lines of it, so the keys stay put. */
@container (max-width: 700px) {
  .margin { height: 3rem; margin-top: -0.7rem }
  .reason { padding-block: 0.12rem; border-radius: 0.7rem; line-height: 1.12 }
}

@container (max-width: 520px) {
  .tip { font-size: 0.82rem; line-height: 1.3 }
  .reason + .previous { display: none }
}

@keyframes feed {
  from { translate: 0 1.5rem; opacity: 0 }
}
