.day-page { --behind: var(--sheet); width: min(28rem, 100% - 1.5rem); max-width: none; }
h2 { outline: none; }
h3 { margin-bottom: 6px; font-size: 0.95rem; }
ul { margin: 0; padding: 0; list-style: none; }

.facts { display: flex; gap: 0; margin: 0; text-align: center; }
.facts div { flex: 1; padding-inline: 6px; }
.facts div + div { border-left: 1px solid var(--rule); }
dt { color: var(--soft-ink); font-size: 0.78rem; font-weight: 400; }
dd { display: flex; gap: 6px; align-items: center; justify-content: center; min-height: 2.5rem; margin: 0; font: 700 1.1rem var(--font-heading); }

.won-signs { display: grid; grid-template-columns: repeat(auto-fill, minmax(7rem, 1fr)); gap: 8px; }
.won-signs li { --tile-size: 1.25rem; display: grid; color: var(--soft-ink); font-size: 0.78rem; }
.arrivals { --tile-size: 1.75rem; display: flex; flex-wrap: wrap; gap: 4px; }
