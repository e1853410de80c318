.picker { display: flex; flex-direction: column; gap: 6px; min-width: 0; min-height: 12.5rem; }
.picker input { width: 100%; padding-inline: 8px; background: #fff; font-size: 1rem; }
.picker input:not(:placeholder-shown) { font-family: var(--font-heading); font-weight: 700; letter-spacing: 0.2em; text-transform: uppercase; }

/* The list takes the height that the address book leaves it, however many names it has. */
.names { flex: 1 1 0; overflow-y: auto; scrollbar-width: thin; }
.names p { margin: 0; padding: 0 4px; color: var(--soft-ink); font-size: 0.875rem; }

.names :global([role="listbox"]) {
  display: grid;
  grid-template-columns: repeat(auto-fill, minmax(4.875rem, 1fr));
  gap: 4px;
  min-width: 0;
  max-height: none;
  padding: 0;
  overflow: visible;
  border: 0;
  box-shadow: none;
  background: none;
}

.names :global([role="option"]) { display: block; min-height: 0; padding: 0; background: none; cursor: pointer; }

.offer { display: grid; padding: 3px 0; border: 1px solid var(--rule); border-radius: 6px; background: #fff; text-align: center; }
.name { font: 700 0.875rem/1.3 var(--font-heading); letter-spacing: 0.04em; }
.clash { color: var(--moss); font-size: 0.68rem; font-weight: 600; line-height: 1.25; white-space: nowrap; }
.clash.bad { color: var(--post-red); }
.clash.later { color: var(--dark-gold); }

.offer.highlighted { border-color: var(--ink); background: var(--pale-gold); color: var(--ink); }
.offer.hinted { border-color: var(--ink); background: var(--gold); }
.offer.hung { border-color: var(--wood); background: var(--wood); color: #fff; }
.offer:is(.hinted, .hung) .clash { color: inherit; }

/* Only the name that Enter hangs is filled. The list's own active option may be another. */
@media (forced-colors: active) {
  .names :global([role="option"]) { forced-color-adjust: auto; border: 0; color: ButtonText; }
  .offer.hinted { outline: 3px dashed CanvasText; outline-offset: -1px; text-decoration: underline; }
  .offer.hung { outline: 3px solid CanvasText; outline-offset: -1px; }
  .offer.highlighted { forced-color-adjust: none; border-color: Highlight; background: Highlight; color: HighlightText; }
  .offer.highlighted .clash { color: inherit; }
}
