.audience { animation: arrive 0.6s 0.5s both }
.ear { transform-origin: -4px -38px; rotate: 105deg }
.delighted .ear { rotate: 8deg }
.delighted .guest { animation: hop 0.4s ease-out infinite alternate }
.delighted g:nth-child(2) .guest { animation-delay: -0.3s }

.notes { color: #b0831b }
.notes.sour { color: #5b2a63 }
.note { fill: currentColor; animation: rise 2.2s ease-out infinite }
.note path { fill: none; stroke: currentColor; stroke-width: 3 }

@keyframes arrive { from { opacity: 0 } }
@keyframes hop { to { translate: 0 -5px } }
@keyframes rise { from { opacity: 0 } 20%, 60% { opacity: 1 } to { opacity: 0; translate: 36px -46px; rotate: 20deg } }
