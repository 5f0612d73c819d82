/* in_sight.css pins the score in the afternoon, and has figures for the masthead's height. */
header { display: flex; flex-wrap: wrap; align-items: center; gap: 0.3rem 1.6rem; margin-bottom: 0.6rem }
h1 { margin: 0 auto 0 0; font-size: 1.75rem; font-style: italic; letter-spacing: -0.01em }

.cheeseboard { display: flex; gap: 0.1rem; margin: 0; padding: 0; list-style: none }
.cheeseboard li { position: relative; display: grid; justify-items: center; margin: 0; padding: 0.15rem 0.3rem 0; border-radius: 0.4rem; font-size: 0.75rem }
.cheeseboard svg { width: 2.1rem }
.today { background: var(--page); box-shadow: 0 0 0 1px var(--rust); font-weight: 700 }
.to_come svg { opacity: 0.4; filter: grayscale(0.7) }
.yours::after { content: "✓" / ""; position: absolute; top: -0.2rem; left: 0.2rem; color: var(--moss); font-size: 0.95rem; font-weight: 700 }
.spent svg { opacity: 0.45 }
.spent small { position: absolute; top: 0.45rem; padding-inline: 0.15rem; border: 1px solid; border-radius: 0.2rem; background: var(--page); color: var(--rust); font-size: 0.7rem; font-weight: 700; line-height: 1.1; rotate: -14deg }
.crumbs { stroke: #c9a04a; stroke-width: 6; stroke-linecap: round }

.tally { display: flex; gap: 1.1rem; margin: 0; text-align: center }
.tally dt { color: var(--faded); font-size: 0.78rem; font-weight: 400 }
.tally dd { margin: 0; font-size: 1.35rem; font-weight: 700; line-height: 1.1 }

@media (max-width: 68rem) {
  header { justify-content: space-between; column-gap: 0.5rem }
  h1 { width: calc(100% - 8rem); font-size: clamp(1.2rem, 5.4vw, 1.75rem) }
  .cheeseboard, .tally { order: 1 }
}

@media (max-width: 36rem) {
  .cheeseboard, .tally { width: 100%; justify-content: space-between }
  .tally div { display: flex; align-items: baseline; gap: 0.3rem }
  .tally { gap: 0 }
  .tally dd { font-size: 1.1rem }
}

@media (max-width: 22rem) {
  .cheeseboard li { padding-inline: 0.15rem }
}

/* A high-contrast theme drops the shadow that rings today's cheese. */
@media (forced-colors: active) {
  .today:not(:focus-visible) { outline: 1px solid }
}
