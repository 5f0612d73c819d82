.because, .reckoning { font-style: italic }
mark { padding: 0 0.3em; border-radius: 0.3em; background: #fad873; color: inherit; font-style: normal }

.effects { display: grid; grid-template-columns: repeat(auto-fit, minmax(15rem, 1fr)); gap: 0 1.75rem }
.effects b { display: block; font-size: 0.9rem }
