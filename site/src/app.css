.desk { grid-area: desk }

/* in_sight.css makes room for this in the afternoon, and has a figure for its height. */
.lost-save {
  margin: 0 0 0.6rem;
  padding: 0.4rem 0.9rem;
  border: 1px solid var(--rust);
  border-radius: 0.5rem;
  background: var(--page);
  color: var(--rust);
  font-weight: 700;
}
