footer { display: flex; flex-wrap: wrap; flex-direction: row-reverse; align-items: baseline; justify-content: space-between; gap: 0 1rem }
.cheese-news { color: var(--faded); font-style: italic }
