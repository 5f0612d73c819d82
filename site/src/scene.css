.scene { grid-area: scene; position: relative; container-type: inline-size; --sky: #d9ebe6 }
.scene > svg { display: block; width: 100%; border-radius: 0.8rem; box-shadow: 0 0 0 1px var(--rule) }
.noon { --sky: #e6f0dc }
.afternoon { --sky: #fbe3b6 }
.over { --sky: #d9a3a0 }
.moonless { --sky: #39406b; --daylight: 0 }

.camera, .performer { transition: translate 1s ease-in-out, scale 1s ease-in-out }
.flatterer { transition: scale 0.4s }
.splash { fill: #93c6cf; stroke: #dff1ef; stroke-width: 4; animation: appear 0.3s 0.9s both }

.rope { fill: none; stroke: #6b4a32; stroke-width: 2; stroke-linejoin: round; animation: appear 0.4s 0.8s both }
.tackle { animation: appear 0.4s 0.8s both }
.pulley { fill: #dcb987; stroke: #6b4a32; stroke-width: 2 }
.glowworms { fill: #fff6d08c; stroke: #eaff8a; stroke-width: 12; stroke-dasharray: 0.1 30.8; stroke-linecap: round; animation: appear 1s 0.6s both }

@keyframes appear { from { opacity: 0 } }

.fallen { animation: fall 1.1s both }

@keyframes fall {
  0% { translate: -120px -304px; rotate: -200deg; animation-timing-function: ease-in }
  65% { translate: -12px 0; rotate: -20deg; animation-timing-function: ease-out }
  82% { translate: -5px -22px; animation-timing-function: ease-in }
}

@media (max-width: 54rem) {
  .scene { background: var(--paper) }
}
