.postmistress { display: flex; flex: 1; gap: 16px; align-items: center; }

svg {
  flex: none;
  width: 96px;
  border: 2px solid var(--ink);
  border-radius: 50%;
  background: #cde8f2;
  stroke: var(--ink);
  stroke-width: 1.8;
  stroke-linecap: round;
  stroke-linejoin: round;
}

.cheeks { stroke: #ee9f94; stroke-width: 8; }
.glasses { fill: #fff8; stroke-width: 1.4; }

.speech {
  position: relative;
  display: flex;
  flex: 1;
  align-items: center;
  min-height: 96px;
  scroll-margin: 8px;
  margin: 0;
  padding: 10px 16px;
  border: 1px solid var(--rule);
  border-radius: 14px;
  background: var(--sheet);
  font: 1rem/1.45 var(--font-heading);
}

.speech::before {
  content: "";
  position: absolute;
  top: calc(50% - 7px);
  left: -8px;
  width: 14px;
  height: 14px;
  border: solid var(--rule);
  border-width: 0 0 1px 1px;
  background: inherit;
  rotate: 45deg;
}

.figures { display: grid; grid-template-columns: repeat(5, auto); gap: 8px 0; margin: 0; text-align: center; }
.figures div { display: grid; align-content: space-between; padding-inline: 8px; }
.figures div + div { border-left: 1px solid var(--rule); }
dt { color: var(--soft-ink); font-size: 0.78rem; font-weight: 400; }
dd { margin: 0; font: 700 1.1rem/1.4 var(--font-heading); }
dd small { color: var(--soft-ink); font-size: 0.85rem; font-weight: 400; white-space: nowrap; }
.over { color: var(--post-red); }

/* Five don't fit side by side, so the snails have one row and the renames another. */
@container (max-width: 33.75rem) {
  .figures { grid-template-columns: 4fr 4fr 5fr 5fr 4fr 4fr; }
  .figures div { grid-column: span 2; }
  .figures div:nth-child(-n + 2) { grid-column: span 3; }
  .figures div:nth-child(3) { border-left: 0; }
}

@container (max-width: 20rem) {
  svg { width: 56px; }
}

@media (forced-colors: active) {
  .over { text-decoration: underline double; }
}
