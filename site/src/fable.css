.fable { max-width: 54rem; margin: 3rem auto 0 }
.fable :global(p) { margin: 0.2rem 0; line-height: 1.45 }
h2 { margin: 0 0 0.6rem; font-size: 1.6rem; font-style: italic; text-align: center }

.fable .opening { max-width: 38rem; margin: 0 auto 1.5rem; font-size: 1.1rem }
.opening::first-letter { float: left; padding: 0.15rem 0.4rem 0 0; color: var(--rust); font-size: 3.3rem; line-height: 0.85 }

article { display: grid; grid-template-columns: 9rem minmax(0, 1fr); gap: 0.5rem 1rem; padding: 1rem 0; border-top: 1px solid var(--rule) }
h3 { margin: 0; font-size: 1.25rem }
h3 small { display: block; color: var(--faded); font-size: 0.9rem; font-style: italic; font-weight: 400 }
h4 { margin: 0; font-size: 1.1rem }

.exchange { margin-bottom: 0.6rem }
.outcome { color: var(--faded); font-size: 0.88rem }
.venture { margin: 0.6rem 0; padding: 0.6rem 1rem; border-radius: 0.6rem; background: var(--page) }
.meddled { color: var(--rust); font-size: 0.78rem; font-weight: 700; letter-spacing: 0.08em; text-transform: uppercase }
.quiet { color: var(--faded); font-style: italic }

@media (max-width: 40rem) {
  article { grid-template-columns: minmax(0, 1fr) }
}
