.snail { stroke: var(--ink); stroke-width: 2; stroke-linecap: round; stroke-linejoin: round; animation: creep 2.8s ease-in-out infinite; }
.body { fill: #efdcb0; }
.whorl, .stalks { fill: none; }
.whorl { stroke-width: 1.6; }
.pupil { fill: var(--ink); }
.snail-icon { height: 1.2em; width: auto; flex: none; overflow: visible; }
.snail-icon .snail { animation: none; }

@keyframes creep {
  50% { scale: 1.06 0.96; }
}
