.ladder { grid-area: ladder; outline: none }
.rungs { position: relative; max-width: 27rem; margin-inline: auto; container-type: inline-size }
.rungs > svg { display: block; width: 100% }

/* Where the ladder all but fits the window, it gives up enough height for two lines of its key. */
@media (width > 54rem) and (min-height: 46rem) {
  .rungs { max-width: min(27rem, (100dvh - 9.5rem) / 1.6) }
}

.rail, .rung { fill: none; stroke-linecap: round }
.rail { stroke: #a67c4e; stroke-width: 11 }
.rung { stroke: #c09a68; stroke-width: 8 }

.support {
  stroke: var(--rust);
  stroke-width: 4;
  stroke-linecap: round;
  stroke-dasharray: 0.1 7;
  animation: climb 0.7s linear infinite;
}

@keyframes climb { to { stroke-dashoffset: -7.1 } }

.plaque {
  position: absolute;
  translate: -50% -50%;
  display: flex;
  flex-direction: column;
  align-items: center;
  gap: 0;
  width: 20.5cqw;
  padding: 1cqw 0 0.7cqw;
  border: 1.5px solid;
  border-radius: 2.4cqw;
  font-size: 3.6cqw;
  font-weight: 400;
  line-height: 1.2;
  white-space: nowrap;
  cursor: pointer;
  transition: background-color 0.6s, border-color 0.6s, scale 0.15s;
}

.plaque:hover { scale: 1.05 }
.plaque:has(:disabled) { cursor: default; scale: 1; opacity: 1 }
.plaque:has(:checked) { box-shadow: 0 0 0 3px var(--rust); border-color: var(--rust); color: var(--ink) }
.plaque small { margin: 0; font-size: 3.1cqw; color: inherit }
.summit { width: 37cqw; font-size: 5cqw; font-style: italic }

.is-proved { --fill: #cfe0b4; --edge: #5f7f3c }
.is-believed { --fill: #fad873; --edge: #b0831b }
.is-near { --fill: #fffdf6; --edge: #6d5a44 }
.is-far { --fill: #efe5cf; --edge: #cdbd9d }
.is-ruled_out { --fill: #f3dcd2; --edge: #b9806a }
.plaque { background: var(--fill); border-color: var(--edge); color: var(--ink) }
.plaque.is-far { color: var(--faded); border-style: dashed }
.plaque.is-believed { animation: take-hold 0.7s }
.plaque::after { position: absolute; top: 0; right: 1.2cqw }
.plaque.is-proved::after { content: "✓" / ""; color: var(--moss) }
.plaque.is-ruled_out::after { content: "✕" / ""; color: var(--rust) }
.plaque.is-ruled_out span { text-decoration: line-through }
.plaque.is-believed span { font-weight: 700; letter-spacing: -0.02em }

@keyframes take-hold { 30% { scale: 1.25; box-shadow: 0 0 1.5rem #fad873 } }

.key {
  display: flex;
  flex-wrap: wrap;
  justify-content: center;
  gap: 0.1rem 0.8rem;
  margin: 0.4rem 0 0;
  padding: 0;
  list-style: none;
  font-size: 0.82rem;
  color: var(--faded);
}

.key li { margin: 0 }

.key li::before {
  content: "";
  display: inline-block;
  width: 0.8em;
  height: 0.8em;
  margin-right: 0.3em;
  border: 1px solid var(--edge);
  border-radius: 3px;
  background: var(--fill);
}

.key .is-ruled_out::before { content: "✕" / ""; display: inline-grid; place-content: center; vertical-align: middle; color: var(--rust) }

/* In a high-contrast theme the marks go by shape: a tick, a solid fill, a plain edge, a dashed edge
   and a cross. They use the theme's own colors, but aren't left to it, which would drop their fills. */
@media (forced-colors: active) {
  .plaque, .key li { --fill: Canvas; --edge: CanvasText; --ink: CanvasText; --faded: CanvasText; --moss: CanvasText; --rust: CanvasText }
  .plaque, .key li::before { forced-color-adjust: none; border-width: 2px }
  :is(.plaque, .key li).is-believed { --fill: CanvasText; --ink: Canvas }
  .plaque:has(:checked) { box-shadow: 0 0 0 2px Canvas, 0 0 0 6px Highlight }
  .plaque::after { font-size: 1.15em; font-weight: 700 }
  .plaque.is-believed { animation: none }

  .key li::before { display: inline-grid; place-content: center; width: 1.3em; height: 1.3em; vertical-align: middle; color: var(--ink); font-weight: 700 }
  .key .is-proved::before { content: "✓" / "" }
  .key .is-far::before { border-style: dashed }
}
