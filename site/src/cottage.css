.cottage { stroke: var(--ink); stroke-width: 2; stroke-linejoin: round; }
.shadow { fill: #2c4a1e; opacity: 0.18; stroke: none; }
.detail { fill: none; stroke-width: 1.4; opacity: 0.35; }
.bars { stroke-width: 1.2; }
.glass { fill: var(--glass); stroke-width: 1.6; transition: fill 1.5s; }
.knob { fill: #ffe08a; stroke: none; }

.smoke { fill: #fff; stroke: none; opacity: 0; animation: smoke 5s ease-out infinite; }
.smoke.later { animation-delay: -2.5s; }

@keyframes smoke {
  15% { opacity: 0.75; }
  to { translate: 16px -34px; scale: 1.7; opacity: 0; }
}

.board { fill: var(--wood); stroke: var(--ink); stroke-width: 2; }
.selected .board { fill: #e3a51e; stroke-width: 3; }
.pointer { fill: var(--gold); stroke: var(--ink); stroke-width: 2.5; stroke-linejoin: round; animation: bob 700ms ease-in-out infinite alternate; }
.gap { fill: #0002; stroke: #fff9; stroke-width: 1.5; stroke-dasharray: 4 3; }
.letter { animation: hang 300ms backwards; }
.letter rect { fill: var(--tile); }
.letter text { fill: var(--ink); font: 700 25px var(--font-heading); text-anchor: middle; }

@keyframes hang {
  from { translate: 0 -14px; opacity: 0; }
}

@keyframes bob {
  to { translate: 0 5px; }
}
