.worn { animation: put-on 0.8s }

@keyframes put-on { from { opacity: 0; translate: 0 -24px } }
