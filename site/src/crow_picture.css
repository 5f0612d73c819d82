.crow { --plumage: #23222e; fill: var(--plumage) }
.body, .head, .wing, .tail, .down, .hackles, .crest, .jaw, .lid, .blush { transition: all 0.45s }

.legs { fill: none; stroke: #3d3833; stroke-width: 4; stroke-linecap: round; stroke-linejoin: round }
.body { transform-origin: 0 -22px; animation: breathe 3.6s ease-in-out infinite }
.head { transform-origin: 18px -98px }
.tail { transform-origin: -34px -44px }
.wing { transform-origin: 10px -76px; fill: #35364d }
.quills { fill: none; stroke: #5a5d85; stroke-width: 1.6; stroke-linecap: round }
.down { transform-origin: -2px -64px; scale: 0.5; fill: #302e45 }
.hackles { transform-origin: -2px -64px; scale: 0.35 }
.crest { transform-origin: 20px -120px; scale: 0.4 }
.beak { fill: #5d5c68 }
.jaw { transform-origin: 42px -106px; fill: #494853 }
.eye { fill: #fffaf0 }
.pupil { fill: #15131a }
.lid { transform-origin: 30px -127px; scale: 1 0.25; animation: blink 5s infinite }
.blush { fill: #f08c8c; opacity: 0 }
.tear { fill: #9fd6ee; opacity: 0 }

.pleased .down, .crying_out .down { scale: 1.05 }
.pleased .blush, .crying_out .blush { opacity: 0.85 }
.pleased .head { rotate: -10deg }
.pleased .tail { rotate: 20deg }

.wavering .head { rotate: 17deg }
.wavering .crest { scale: 0.8 }
.wavering .down { scale: 0.78 }

.bristling .hackles, .bristling .crest { scale: 1 }
.bristling .head { translate: 7px 9px; rotate: 7deg }
.bristling .lid { scale: 1 1.1; rotate: 16deg }
.bristling .tail { rotate: -14deg }

.crying_out .head, .aghast .head { rotate: -26deg }
.crying_out .jaw, .aghast .jaw { rotate: 32deg }
.crying_out .wing, .aghast .wing { rotate: 52deg; animation: flap 0.9s ease-in-out infinite alternate }

.aghast .crest { scale: 1 }
.aghast .tail { rotate: -16deg }
.aghast .tear { opacity: 1 }

.crestfallen .head { translate: 9px 17px; rotate: 34deg }
.crestfallen .wing { rotate: -20deg }
.crestfallen .tail { rotate: -16deg }
.crestfallen .lid { scale: 1 0.9; rotate: -18deg }
.crestfallen .tear { opacity: 1 }

@keyframes breathe { 50% { scale: 1.015 1.025 } }
@keyframes blink { 0%, 94%, 100% { transform: none } 97% { transform: scaleY(1.5) } }
@keyframes flap { to { rotate: 28deg } }
