.sky { fill: var(--sky); transition: fill 1.5s; }
.sun { fill: #ffe49a; stroke: #fff3c9; stroke-width: 10; }
.clouds { fill: #fff; opacity: 0.9; animation: drift 70s ease-in-out infinite alternate; }
.lane { fill: none; stroke: #ecdcb2; }
.pond { fill: #9ed2de; stroke: #6b9f52; stroke-width: 4; }
.ripple { stroke: #fff; stroke-width: 2; stroke-linecap: round; opacity: 0.7; }
.stem { fill: none; stroke: #4f8a3f; stroke-width: 1.8; stroke-linecap: round; }
.bunting { animation: unfurl 900ms ease-out; }
.bunting, .duck, .tree, .pillar-box { stroke: var(--ink); stroke-width: 2; stroke-linejoin: round; }
.tree { stroke: #3f6636; }
.apples { stroke: #e2604a; stroke-width: 7; stroke-linecap: round; }
.shade { fill: #2c4a1e; opacity: 0.18; stroke: none; }
.pillar-box { fill: #d23b2f; }

.shower {
  stroke: #fff;
  stroke-width: 2;
  stroke-linecap: round;
  opacity: 0;
  pointer-events: none;
  animation: fall 1s linear 6, clear-up 6s;
}

@keyframes drift {
  to { translate: 320px 0; }
}

@keyframes fall {
  to { translate: -120px 600px; }
}

@keyframes clear-up {
  from, 70% { opacity: 0.8; }
}

@keyframes unfurl {
  from { translate: 0 -100px; }
}
