.sky { fill: var(--sky); transition: fill 1.2s }
.glow { fill: #fff6d0; opacity: calc(0.3 * var(--daylight, 1)) }
.sun { fill: #ffe08a; opacity: var(--daylight, 1) }
.clouds { animation: drift 40s ease-in-out infinite alternate }

@keyframes drift { to { translate: 70px 0 } }
