.because, .reckoning { font-style: italic }
mark { padding: 0 0.3em; border-radius: 0.3em; background: #fad873; color: inherit; font-style: normal }

.effects { display: grid; grid-template-columns: repeat(auto-fit, minmax(15rem, 1fr)); gap: 0 1.75rem }
.effects b { display: block; font-size: 0.9rem }

footer { display: flex; flex-wrap: wrap; flex-direction: row-reverse; align-items: baseline; justify-content: space-between; gap: 0 1rem }
.cheese-news { color: var(--faded); font-style: italic }

/* The keyboard's place is scrolled clear of the pinned score. */
footer > :global(button) { scroll-margin-top: calc(var(--score-height) + 0.3rem) }
