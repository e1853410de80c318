.marks { pointer-events: none; stroke-linecap: round; stroke-linejoin: round; }
.trail { fill: none; animation: appear 500ms; }
.slime { stroke: #fff; stroke-width: 12; opacity: 0.8; }
.dots { stroke: var(--post-red); stroke-width: 6; stroke-dasharray: 0 13; }
.arrived { fill: #fff; stroke: var(--ink); stroke-width: 2; }
.arrived circle { fill: var(--moss); stroke: #fff; }
.tick { fill: none; stroke: #fff; stroke-width: 3; }
.puzzled circle { fill: var(--post-red); stroke: #fff; stroke-width: 3; }
.puzzled text { fill: #fff; font: 700 26px var(--font-heading); text-anchor: middle; }
.playing .arrived { animation: fly 700ms calc(var(--delay) + 1400ms) ease-out backwards; }
.playing .puzzled { animation: appear 300ms calc(var(--delay) + 1500ms) backwards; }

@keyframes appear {
  from { opacity: 0; }
}

@keyframes fly {
  from { translate: var(--pillar-box-x) var(--pillar-box-y); scale: 0; rotate: -40deg; }
}
