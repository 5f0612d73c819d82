@import "stet/look";
@import "./in_sight.css";

@palette { color: #b4481e; gray: warm }

:root {
  --font-sans: "Iowan Old Style", "Palatino Linotype", Palatino, Georgia, "Liberation Serif", serif;
  --font-heading: var(--font-sans);
  --font-size: 16px;
  --paper: #f7efdc;
  --page: #fffdf6;
  --rule: #d9c9a6;
  --ink: #2b2420;
  --faded: #6f604b;
  --rust: #b4481e;
  --moss: #456b28;
}

body, .book { background: var(--paper); color: var(--ink) }
button:not(.primary, .ghost) { background: #eadcbb }

.book { min-height: 100dvh; max-width: 84rem; margin-inline: auto; padding: 0.6rem 1.5rem 3rem }

.spread {
  display: grid;
  grid-template: "ladder scene" auto "ladder desk" 1fr / minmax(20rem, 31%) minmax(0, 1fr);
  gap: 0.7rem 1.75rem;
}

@media (max-width: 54rem) {
  .book { padding-inline: 0.7rem }
  .spread { grid-template: "scene" "desk" "ladder" / minmax(0, 1fr) }
  .spread.listening { grid-template-areas: "scene" "ladder" "desk" }
}

/* A passage of the fable, under the picture. */
.passage { padding: 1rem 1.4rem; border: 1px solid var(--rule); border-radius: 0.8rem; background: var(--page) }
.passage h2 { margin: 0; font-size: 1.7rem; letter-spacing: 0 }
.passage p { margin: 0.3rem 0; font-size: 1.05rem; line-height: 1.4 }
.passage .kicker { margin: 0; color: var(--faded); font-size: 0.78rem; font-weight: 700; letter-spacing: 0.08em; text-transform: uppercase }
.passage button { margin-top: 0.5rem; font-size: 1.05rem }
.gain { color: var(--moss) }
.loss { color: var(--rust) }

/* Each part of a compliment is a group of radio buttons, which are drawn as plaques or chips. */
fieldset { display: block; min-width: 0; margin: 0; padding: 0; border: 0 }
legend { margin: 0; padding: 0; font-size: 0.95rem; font-weight: 700 }
legend small { margin-left: 0.6rem; font-size: 0.85rem; font-weight: 400; color: var(--faded) }

legend b {
  display: inline-grid;
  place-items: center;
  width: 1.3rem;
  height: 1.3rem;
  margin-right: 0.4rem;
  border-radius: 50%;
  background: var(--ink);
  color: var(--paper);
  font-size: 0.8rem;
}

input[type="radio"] { position: absolute; inset: 0; width: 100%; height: 100%; margin: 0; opacity: 0; cursor: inherit }
label:has(:focus-visible) { outline: 2px solid var(--ink); outline-offset: 4px }

.theme-looks > svg { color: #7a4aa3 }
.theme-voice > svg { color: #1f7385 }
.theme-wits > svg { color: #96660a }
.theme-spirit > svg { color: #b5333f }

/* The focus ring stands clear of a picked plaque's, and an icon takes the color of its label. */
@media (forced-colors: active) {
  label:has(:focus-visible) { outline-color: CanvasText; outline-offset: 7px }
  label[class*="theme-"] > svg { color: inherit }
}

@media (prefers-reduced-motion: reduce) {
  *, ::before, ::after { animation: none !important; transition: none !important }
}
