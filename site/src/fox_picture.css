.brush { transform-origin: 48px -14px; animation: swish 3s ease-in-out infinite alternate }
.head { rotate: 24deg; transition: rotate 0.5s }
.ears { transform-origin: 8px -18px; transition: rotate 0.5s }
.line { fill: none; stroke: #3f2a22; stroke-width: 2; stroke-linecap: round }

.baton { stroke: #fffdf6; stroke-width: 3; stroke-linecap: round; transform-origin: -62px -84px; animation: beat 0.5s ease-in-out infinite alternate }

.abashed .head { rotate: -12deg }
.abashed .ears { rotate: 42deg }
.abashed .grin { transform-origin: -30px 7px; scale: 1 -0.7 }

@keyframes beat { to { rotate: -30deg } }
@keyframes swish { from { rotate: -7deg } to { rotate: 4deg } }
