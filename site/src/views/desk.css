#desk { outline: none }

.sheet {
  margin-inline: clamp(0.4rem, 3cqw, 2rem);
  padding-block: 0.9rem;
  border-radius: 6px 6px 0 0;
}
