.comparison { --cell-width: clamp(2.3rem, 9cqw, 3.2rem); display: flex; flex: none }
figure { display: grid; justify-items: center }
figcaption { color: var(--pencil); font-size: 0.7rem; line-height: 1.1 }
.wanted { color: var(--right) }
.relation { display: grid; place-items: center; width: 1.2rem; margin-bottom: 0.8rem; color: var(--pencil) }
.mirror::before { content: ""; height: 100%; border-left: 2px dashed currentColor }
