.help { width: min(36rem, 100% - 1.5rem); max-width: none; }
h2 { outline: none; }
p { color: var(--ink); }
ul { display: grid; gap: 6px; margin: 0; padding-inline-start: 1.2em; }
.examples { display: flex; flex-wrap: wrap; gap: 10px; }
figure { display: grid; flex: 1; gap: 3px; align-content: start; justify-items: center; margin: 0; }
figcaption { color: var(--soft-ink); font-size: 0.78rem; line-height: 1.3; text-align: center; }
.all-names { font: 0.78rem/1.6 ui-monospace, monospace; }
