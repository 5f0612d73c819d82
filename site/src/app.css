.desk { grid-area: desk }

.lost-save {
  margin: 0 0 0.6rem;
  padding: 0.4rem 0.9rem;
  border: 1px solid var(--rust);
  border-radius: 0.5rem;
  background: var(--page);
  color: var(--rust);
  font-weight: 700;

  /* When it's scrolled into view, so is the title above it. */
  scroll-margin-top: 12rem;
}
