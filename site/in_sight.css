/* What stays in sight: the score and each venture's picture and title in the afternoon, and the crow
   in the morning. It spans several views, so it's kept here, and not in their own sheets.

   CSS can't measure one element for another, so these figures were measured in Chromium, and each
   says what it has to follow. src/windows.tests checks the result. */
:root {
  /* The pinned score's height. In a narrow window it's a bar, which is made this tall. */
  --score-height: 2rem;

  /* The gap between the pinned score and whatever is scrolled up under it. */
  --clearance: 0.3rem;

  /* From the picture's foot to the end of the title: about 5rem, and 2.1rem more if the title wraps.
     It follows .spread's gap, and .passage's padding, kicker and h2, in style.css. */
  --title-height: 7.5rem;

  /* All that can be above the notice of a damaged save, and above the picture. On the narrowest
     touch screen, masthead.css wraps the masthead so that these come to 12rem and nearly 15rem. They
     only have to be enough, since scrolling stops at the top of the page. */
  --all-above-notice: 12rem;
  --all-above-picture: 18rem;
}

/* Here the line above the title can wrap too. */
@media (max-width: 30rem) {
  :root { --title-height: 8.5rem }
}

/* The score. Above 68rem masthead.css leaves the masthead on one line, so all of it is pinned. A
   touch screen's larger buttons still wrap it up to about 69rem, which this doesn't allow for. */
@media (width > 68rem) {
  /* That line is 2.75rem, which is .cheeseboard's height, and its shadow is 0.3rem more. */
  :root { --score-height: 3.05rem }
  .telling { position: sticky; top: 0; z-index: 2; background: var(--paper); box-shadow: 0 0 0 0.3rem var(--paper) }
}

@media (max-width: 68rem) {
  .telling { padding-top: var(--score-height) }
  .telling :is(li, button) { scroll-margin-top: var(--score-height) }

  .telling .tally {
    position: fixed;
    inset: 0 0 auto;
    z-index: 2;
    align-items: center;
    justify-content: space-evenly;
    gap: 0;
    height: var(--score-height);
    border-bottom: 1px solid var(--rule);
    background: var(--paper);
    white-space: nowrap;
  }

  .telling .tally div { display: flex; align-items: baseline; gap: 0.3rem }
}

@media (max-width: 22rem) {
  .telling .tally dt { font-size: 0.7rem }
}

/* The keyboard's place is scrolled clear of it. */
.passage footer > button { scroll-margin-top: calc(var(--score-height) + var(--clearance)) }

/* The notice of a damaged save brings the masthead into view with it. In the afternoon it keeps to
   one line instead, between the score and the picture. That line, with the padding, border and margin
   that app.css gives it, is just under 2.8rem. */
.lost-save { scroll-margin-top: var(--all-above-notice) }
.lost-save:has(+ .afternoon) { font-size: 0.85rem; scroll-margin-top: var(--score-height) }
.lost-save + .afternoon { --notice-height: 2.8rem }

/* The picture of a venture gives up whatever height it must, for the score and any notice above it,
   and for the title below. 960 by 440 is its viewBox, in scene.stet. */
.scene.afternoon { --pinned-above: calc(var(--score-height) + var(--notice-height, 0rem) + var(--clearance)) }
.scene.afternoon > svg { max-width: calc((100svh - var(--pinned-above) - var(--title-height)) * 960 / 440); margin-inline: auto }

/* Scrolled into view, the picture comes with the whole masthead in a window that has room for that,
   and otherwise with just what's pinned above it. */
.scene { scroll-margin-top: var(--masthead-above, var(--pinned-above, 0)) }

@media (min-height: 46rem), (max-width: 36rem) and (min-height: 36rem) {
  .scene.afternoon { --masthead-above: var(--all-above-picture) }
}

/* The page is one column up to 54rem, as style.css says. There her picture is pinned while she's
   listening, since the fox has to watch her while he chooses. If the window is too short for that,
   composer.css describes her feathers instead. */
@media (max-width: 54rem) and (min-height: 36rem) {
  .scene:not(.afternoon) { --masthead-above: var(--all-above-picture) }
  .scene.listening { position: sticky; top: 0; z-index: 2 }

  /* The keyboard's place is scrolled clear of her picture, which is 46% as tall as it's wide, and
     of the 6.6rem that bubble.css gives her bubble. */
  .listening :is(.ladder, input, button) { scroll-margin-top: min(46vw + 7rem, 26rem) }
}
