.read-back { display: flex; flex-direction: column; gap: 1rem; width: 100%; max-width: 56rem; margin: 0 auto; container-type: inline-size }

/* In a short window, the rows need the room. */
@media (max-height: 50rem) {
  hgroup { display: none }
}
