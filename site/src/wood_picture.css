.sky { fill: var(--sky); transition: fill 1.2s }
.glow { fill: #fff6d0; opacity: 0.3 }
.sun { fill: #ffe08a }
.clouds { animation: drift 40s ease-in-out infinite alternate }

@keyframes drift { to { translate: 70px 0 } }
