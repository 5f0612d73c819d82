.scene { grid-area: scene; position: relative; container-type: inline-size; --sky: #d9ebe6 }
.scene > svg { display: block; width: 100%; border-radius: 0.8rem; box-shadow: 0 0 0 1px var(--rule) }

.fallen { animation: fall 1.1s both }

@keyframes fall {
  0% { translate: -92px -288px; rotate: -200deg; animation-timing-function: ease-in }
  65% { translate: -12px 0; rotate: -20deg; animation-timing-function: ease-out }
  82% { translate: -5px -22px; animation-timing-function: ease-in }
}
