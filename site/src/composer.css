form { display: grid; gap: 0.55rem; max-width: none; margin: 0; container-type: inline-size }

.chips { display: flex; flex-wrap: wrap; gap: 0.3rem; margin-top: 0.3rem }
.kind { align-self: center; width: 1.9rem; color: var(--faded); font-size: 0.8rem; font-variant: small-caps }

.chip {
  position: relative;
  display: flex;
  align-items: center;
  gap: 0.3rem;
  padding: 0.2rem 0.5rem;
  border: 1px solid #a8946f;
  border-radius: 1rem;
  background: var(--page);
  font-size: 0.9rem;
  font-weight: 400;
  cursor: pointer;
}

.fibs .chip { border-style: dashed; background: #fdeee2; font-style: italic }
.chip:hover { border-color: var(--rust) }
.chip:has(:checked) { border: 1px solid var(--rust); box-shadow: 0 0 0 2px var(--rust) }
.thrill { color: #b5333f; font-size: 0.8rem }
.used, .fresh { font-size: 0.72rem; font-style: normal; font-variant: small-caps }
.fresh { color: var(--moss); font-weight: 700 }

/* In a short window, a finished compliment comes into view by itself. */
.mouth.ready { position: sticky; bottom: 0 }

/* The keyboard's place is scrolled clear of it, and it wraps more as the form narrows. */
.chip input { scroll-margin-bottom: max(7rem, 18rem - 25cqw) }

.mouth {
  display: grid;
  grid-template-columns: 1fr auto;
  align-items: center;
  gap: 1rem;
  padding: 0.55rem 0.9rem;
  border: 1px solid var(--rule);
  border-left: 4px solid var(--rust);
  border-radius: 0.5rem;
  background: var(--page);
}

.mouth p { margin: 0 }
.mouth button { font-size: 1.1rem; padding-inline: 1.4rem }
.sentence { font-size: 1.12rem; line-height: 1.35 }
.sentence em { color: var(--rust) }
.blank { padding-inline: 0.9rem; border-bottom: 1px dashed; color: var(--faded); font-size: 0.85em }
.aside { font-size: 0.88rem; color: var(--faded) }
.tell { font-size: 0.88rem; font-weight: 700 }

/* Her feathers are described here only if the window is too short to keep her in view. */
@media (max-width: 54rem) and (min-height: 36rem), (min-height: 44rem) {
  .tell { display: none }
}

@media (max-width: 54rem) {
  legend small { display: block; margin: 0 }
  .chip { padding-block: 0.4rem }
  .mouth { gap: 0.5rem; padding-inline: 0.6rem }
  .mouth button { padding-inline: 0.8rem }
  .sentence { font-size: 1rem }
  .blank { padding-inline: 0.3rem }
}

/* A high-contrast theme would drop the ring around a picked chip, so it's filled instead. */
@media (forced-colors: active) {
  .chips .chip:has(:checked) { forced-color-adjust: none; border-color: Highlight; background: Highlight; box-shadow: none; color: HighlightText }
  .thrill, .used, .fresh { color: inherit }
}
