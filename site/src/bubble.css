.bubble {
  position: absolute;
  top: 4%;
  left: 50%;
  max-width: 48%;
  padding: 0.6rem 1rem;
  border-radius: 1.2rem;
  background: var(--page);
  box-shadow: 0 2px 10px #2b242026;
}

/* Two small circles lead from the thought back to her head. */
.bubble::before, .bubble::after { content: ""; position: absolute; aspect-ratio: 1; border-radius: 50%; background: inherit }
.bubble::before { top: 1.1rem; left: -1.5rem; width: 1.1rem }
.bubble::after { top: 1.7rem; left: -2.6rem; width: 0.6rem }
.bubble:has(.tell)::before, .bubble:has(.tell)::after { content: none }

.bubble p { margin: 0; line-height: 1.3 }
.thought { font-size: 1.08rem; font-style: italic }
.verdict { color: var(--rust); font-size: 0.78rem; font-weight: 700; letter-spacing: 0.08em; text-transform: uppercase }
.verdict.accepted { color: var(--moss) }
.bubble .reckoning { margin-top: 0.3rem; color: var(--faded); font-size: 0.84rem }

/* The height is held steady, so that the controls below don't move under a finger. */
@container (max-width: 40rem) {
  .bubble { position: relative; inset: 0; display: grid; align-content: center; min-height: 6.6rem; max-width: none; margin-top: 0.2rem; padding: 0.3rem 0.8rem; border-radius: 0.8rem; font-size: 0.92rem }
  .bubble::before, .bubble::after { content: none }
  .thought { font-size: 0.95rem }
  .bubble .reckoning { margin-top: 0; font-size: 0.78rem }
}
