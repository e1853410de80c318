.book { display: grid; gap: 2px; align-content: start; margin: 0; padding: 0; list-style: none; }

.entry {
  display: grid;
  grid-template-columns: 0.875rem 1fr auto 3.5rem;
  gap: 6px;
  align-items: center;
  width: 100%;
  min-height: 2.1875rem;
  padding: 0 2px 0 7px;
  border-radius: 8px;
  text-align: start;
  cursor: pointer;
}

.entry:hover { background: var(--paper); }
.entry[aria-pressed="true"] { background: var(--paper); box-shadow: inset 0 0 0 2px var(--wood); }
.roof { height: 0.875rem; clip-path: polygon(50% 0, 100% 50%, 85% 50%, 85% 100%, 15% 100%, 15% 50%, 0 50%); }
.who { font-size: 0.82rem; line-height: 1.1; }
.who small { display: block; color: var(--soft-ink); font-size: 0.68rem; }
.warning-note { display: grid; line-height: 1.15; color: var(--dark-gold); font-size: 0.7rem; font-weight: 600; white-space: nowrap; }
.like-picked { --mark: var(--post-red); --mark-ink: #fff; }
.too-alike { color: var(--post-red); }
.shows-highlighted :global(.tile) { border-style: dashed; border-color: var(--ink); background: #fff; box-shadow: none; }

@media (forced-colors: active) {
  .entry, .entry[aria-pressed="true"] { forced-color-adjust: auto; border: 2px solid Canvas; color: ButtonText; }
  .entry:hover { border: 2px dotted ButtonText; }
  .entry[aria-pressed="true"] { border: 2px solid ButtonText; }
  .roof { forced-color-adjust: none; }
  .like-picked { --mark: CanvasText; --mark-ink: Canvas; }
}
