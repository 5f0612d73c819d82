.buttons { display: flex }

.guide { width: min(40rem, 100vw - 2rem); max-width: none; background: var(--page); color: var(--ink) }
h2 { font-size: 1.5rem; font-style: italic }
h2:focus { outline: none }
dl { display: block; margin: 0 0 1rem }
dt { margin-top: 0.7rem; color: var(--ink); font-size: 1.05rem; font-weight: 700 }
dd { margin: 0; line-height: 1.4 }
ul { margin: 0; padding-left: 1.2rem }
li { margin: 0 }
.learned { color: var(--rust); font-style: italic }
.unlearned { color: var(--faded); font-weight: 400 }
dt.unlearned { font-size: 0.8rem; font-variant: small-caps }
