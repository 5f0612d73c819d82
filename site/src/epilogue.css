.epilogue { padding-block: 1.4rem; text-align: center }
h2:focus { outline: none }
.epilogue .summary { max-width: 38rem; margin: 0.5rem auto }
.epilogue .moral { margin: 0.8rem 0; color: var(--rust); font-size: 1.4rem; font-style: italic }
.moral::before { content: "Moral: "; font-style: normal; font-variant: small-caps }
.epilogue button { margin-inline: 0.3rem }
