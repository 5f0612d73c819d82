.desk { grid-area: desk }

.lost-save {
  margin: 0 0 0.6rem;
  padding: 0.4rem 0.9rem;
  border: 1px solid var(--rust);
  border-radius: 0.5rem;
  background: var(--page);
  color: var(--rust);
  font-weight: 700;

  /* When it's scrolled into view, so is the title above it. */
  scroll-margin-top: 12rem;
}

/* In the afternoon it keeps to one line, between the score and the picture. */
.lost-save:has(+ .afternoon) { font-size: 0.85rem; scroll-margin-top: var(--score-height) }
.lost-save + .afternoon { --notice-height: 2.8rem }
