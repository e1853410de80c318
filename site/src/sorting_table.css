.outcome { --behind: var(--sheet); display: flex; gap: 12px; align-items: center; margin: 0; font-weight: 600; }

.envelopes {
  --width: 9.5rem;
  --felt: #3a5a48;
  display: flex;
  flex: 1;
  flex-wrap: wrap;
  gap: 12px;
  place-content: center;
  margin: 0;
  padding: 14px 6px;
  border-radius: 10px;
  background: var(--felt);
  box-shadow: inset 0 3px 10px #0005;
  list-style: none;
}

li { width: var(--width); }

.envelope {
  position: relative;
  display: flex;
  align-items: end;
  justify-content: center;
  height: calc(var(--width) * 0.56);
  padding-bottom: calc(var(--width) * 0.08);
  border: 4px solid;
  border-image: var(--airmail) 4;
  background: #fff;
  box-shadow: 0 2px 6px #0006;
  font: 700 calc(var(--width) * 0.15) / 1.4 var(--font-heading);
  rotate: -1.5deg;
}

li:nth-child(even) .envelope { rotate: 1.2deg; }
.postage { position: absolute; top: 5px; right: 5px; width: 17px; height: 20px; outline: 3px dotted #fff; outline-offset: -1.5px; }
.place { position: relative; width: 1.16em; text-align: center; }
.eaten .ink { visibility: hidden; }

/* A hole, with the table showing through it. */
.eaten::after {
  content: "";
  position: absolute;
  inset: 0.06em -0.02em;
  background: radial-gradient(circle, var(--felt) 50%, #1f3327);
  clip-path: polygon(48% 0, 62% 9%, 80% 6%, 86% 23%, 99% 34%, 92% 51%, 100% 69%, 85% 79%, 77% 96%, 58% 92%, 42% 100%, 29% 89%, 11% 87%, 11% 68%, 0 53%, 9% 38%, 6% 19%, 25% 14%);
  rotate: calc(var(--place) * 167deg);
}

.diner { position: absolute; bottom: 0.4em; left: 0; font-size: 1.1em; line-height: 1; opacity: 0; }
.verdict { display: flex; gap: 4px; justify-content: center; margin: 7px 0 0; padding: 2px; border-radius: 6px; color: #e6f4df; font-size: 0.72rem; line-height: 1.35; }
.verdict :global(svg) { flex: none; }
.lost .verdict { background: var(--post-red); color: #fff; }
.doubts { display: grid; }

.prospects { width: 100%; margin: 0 0 6px; padding: 6px 10px; border-radius: 8px; background: #e6f4df; font-size: 0.875rem; line-height: 1.35; }
.costly { background: var(--pale-gold); }

/* A snail crosses each envelope, and the holes open as it passes. */
.playing .place { --bitten: calc(var(--delay) + 350ms + var(--place) * 190ms); }
.playing .envelope { animation: deal 250ms var(--delay) backwards; }
.playing .diner { animation: cross 1300ms calc(var(--delay) + 150ms) linear; }
.playing .eaten::after { animation: nibble 240ms var(--bitten) steps(3) backwards; }
.playing .eaten .ink { animation: linger 240ms var(--bitten) backwards; }
.playing .verdict { animation: deal 250ms calc(var(--delay) + 1500ms) backwards; }

@keyframes deal {
  from { translate: 0 -10px; opacity: 0; }
}

@keyframes cross {
  from { translate: -1em 0; }
  10%, 90% { opacity: 1; }
  to { translate: calc(var(--width) - 1em) 0; }
}

@keyframes nibble {
  from { scale: 0; }
}

@keyframes linger {
  from, to { visibility: visible; }
}

@media (forced-colors: active) {
  .postage { forced-color-adjust: none; outline-color: Canvas; }
  .eaten::after { background: CanvasText; }
  .lost .verdict, .costly { border: 2px solid; }
}
