@import "stet/look";

@palette { color: #c2362b; gray: warm }

:root {
  --ink: #3b2f2a;
  --soft-ink: #6f5f52;
  --paper: #f6eedb;
  --sheet: #fffaf0;
  --rule: #e3d5b8;
  --tile: #fff7e0;
  --wood: #7d5636;
  --post-red: #c2362b;
  --moss: #3d7440;
  --gold: #e9b93c;
  --pale-gold: #fbe9b4; /* Behind the highlighted name, and a cost. */
  --dark-gold: #8a6100; /* For words that warn of a later day. */
  --airmail: repeating-linear-gradient(135deg, #c2362b 0 8px, #fff 0 14px, #35507a 0 22px, #fff 0 28px);
  --font-heading: "Iowan Old Style", "Palatino Linotype", Palatino, Georgia, "DejaVu Serif", serif;
  --radius: 10px;
  --toolbar-room: 4.25rem;
}

html, body, .page { background: var(--paper); color: var(--ink); }
h1, h2, h3 { font-family: var(--font-heading); font-weight: 700; }

/* The page's frame. Whatever holds words is measured in rem, so it follows the browser's font size. */

/* The picture shrinks in a short window, so that the postmistress stays in sight. It gets the height
   that's left by the masthead, the calendar, the figures and her, and the page is as wide as that
   makes it, with the desk beside it. */
.page {
  --height-around-picture: 330px;
  --picture-height-to-width: 0.6; /* Its viewBox is 1000 by 600. */
  --picture-width: clamp(35rem, (100dvh - var(--height-around-picture)) / var(--picture-height-to-width), 60rem);
  --desk-width: 33.75rem;
  --desk-gap: 18px;
  --side-padding: 20px;
  max-width: calc(var(--picture-width) + var(--desk-gap) + var(--desk-width) + 2 * var(--side-padding));
  margin: 0 auto;
  padding: 0 var(--side-padding) 16px;
}

.masthead { display: flex; flex-wrap: wrap; gap: 8px; align-items: center; padding: 10px 0; }
.masthead button { background: var(--sheet); }
.masthead h1 { display: flex; gap: 10px; align-items: center; margin: 0 auto 0 0; font-size: 1.5rem; }
main { display: grid; grid-template-columns: minmax(0, 1fr) var(--desk-width); gap: var(--desk-gap); }
.outdoors { container-type: inline-size; display: flex; flex-direction: column; gap: 12px; min-width: 0; }
.frame { overflow: hidden; border: 2px solid var(--ink); border-radius: 14px; }

.desk {
  display: flex;
  flex-direction: column;
  gap: 12px;
  min-width: 0;
  padding: 14px 16px 0;
  border: 1px solid var(--rule);
  border-radius: 14px;
  outline: none;
  background: var(--sheet);
}

.desk-heading { display: flex; flex-wrap: wrap; gap: 8px; align-items: center; justify-content: space-between; min-height: 34px; }
.desk-heading h2 { flex: 1 1 min-content; margin: 0; font-size: 1.25rem; }

dialog { background: var(--sheet); color: var(--ink); }

.toolbar {
  position: sticky;
  z-index: 1;
  bottom: 0;
  display: flex;
  flex-wrap: wrap;
  gap: 2px;
  align-items: center;
  margin-top: auto;
  padding: 10px 0;
  background: var(--sheet);
}

/* Whatever is scrolled into view has to clear the toolbar, apart from the toolbar's own buttons. */
html { scroll-padding-bottom: var(--toolbar-room); }
.toolbar button { scroll-margin-bottom: calc(-1 * var(--toolbar-room)); }

.toolbar .primary { margin-inline-start: auto; min-height: 42px; font-size: 1rem; font-weight: 600; }

/* Letter tiles, which appear in the address book, in the box and on envelopes. */

.tiles { display: inline-flex; gap: 2px; }

.tile {
  display: inline-grid;
  place-items: center;
  width: var(--tile-size, 1.4375rem);
  height: calc(var(--tile-size, 1.4375rem) * 1.14);
  border: 1px solid #d2bf98;
  border-radius: 4px;
  background: var(--tile);
  box-shadow: 0 1px 0 #d2bf98;
  color: var(--ink);
  font: 700 calc(var(--tile-size, 1.4375rem) * 0.68) / 1 var(--font-heading);
}

.tile.gap { border-style: dashed; background: none; box-shadow: none; }
.tile.marked { border-color: #0003; background: var(--mark, #f5d27a); color: var(--mark-ink, var(--ink)); }

/* Each width at which the page changes is written once, here, with everything that changes there.
   The layout changes at widths in em, which follow the browser's font size. Type only shrinks at
   widths in pixels, so that a larger setting never makes any text smaller. A view's own sheet comes
   after this one, so a rule that overrides one of those also names an element that it's in. */

/* The picture and the desk don't fit side by side, so the desk goes underneath. With large text the
   desk is wider, and that happens sooner. */
@media (max-width: 1040px), (max-width: 53em) {
  .page { max-width: max(760px, 38rem); padding-inline: 10px; }
  main { grid-template-columns: minmax(0, 1fr); gap: 12px; }
  .desk { padding-inline: 10px; }
}

/* A phone's layout. The houses and the names don't fit side by side, so they share one column, in
   which the names follow the house that's picked. */
@media (max-width: 35em) {
  .masthead h1 { width: 100%; }
  .masthead button { flex: 1; }
  .toolbar { gap: 0; padding: 6px 0; }
  .toolbar .ghost { flex-direction: column; gap: 2px; height: auto; padding: 4px clamp(3px, 5vw - 14px, 8px); }
  .desk .bench { grid-template-columns: 1fr; gap: 2px; align-content: start; }
  .bench :is(.houses, .book) { display: contents; }
  .bench .key { order: 2; }
  .bench .picker { min-height: 0; margin: 4px 0 8px; }
  .bench .names { flex: none; max-height: 176px; }
  .bench .offer { padding: 5px 0; }
}

/* Large text on a phone. A phone's layout needs 22.5em, or 20em once it's tightened below 360px. At
   the usual font size those are 360px and 320px, so only a larger size comes here. A dialog gives
   up some padding, the main button takes a row, and each sign goes under its resident. */
@media (width < 20em), (360px <= width < 22.5em) {
  :root { --toolbar-room: 7rem; }
  dialog { padding: 16px; }
  .toolbar { row-gap: 4px; }
  .toolbar .ghost { flex: 1; }
  .toolbar .primary { width: 100%; }
  .book .entry { grid-template-columns: 0.875rem auto 1fr; padding-block: 6px; }
  .book :is(.who, .tiles) { grid-column: span 2; }
  .book .who small { display: inline; margin-inline-start: 0.5em; white-space: nowrap; }
}

/* A phone's smaller type. 560px is 35em at the usual font size, so it comes with a phone's layout. */
@media (max-width: 560px) {
  .masthead h1 { font-size: 1.3rem; }
  .desk-heading h2 { font-size: 1rem; }
  .toolbar .ghost { font-size: 0.72rem; }
  .desk .tray { --tile-size: 1.375rem; gap: 3px; min-height: 3.5rem; }
  .outdoors .week { font-size: 0.72rem; }
  .week .forecast { gap: 0 4px; }
  .figures dt { font-size: 0.7rem; }
  .figures dd { font-size: 0.9rem; }
  .figures dd small { font-size: 0.78rem; }
  .outdoors .postmistress { gap: 12px; }
  .postmistress svg { width: 56px; }
  .postmistress .speech { padding: 8px 12px; font-size: 0.875rem; }
}

/* In any wider window, a round of up to six envelopes has room for larger ones. */
@media (min-width: 561px) {
  .envelopes:not(:has(li:nth-child(7))) { --width: 13.125rem; gap: 16px 28px; }
  .envelopes:not(:has(li:nth-child(7))) .verdict { font-size: 0.9rem; }
}

/* The narrowest phones, down to 320px, need a tighter toolbar and address book. */
@media (max-width: 359px) {
  .toolbar .primary { padding-inline: 6px; font-size: 0.875rem; }
  .book .entry { --tile-size: 1.1875rem; gap: 4px; }
}

@media (prefers-reduced-motion: reduce) {
  *, ::before, ::after { animation: none !important; transition: none !important; }
}

/* High contrast takes away fills and shadows, so each sheet says again what its colors told. */
@media (forced-colors: active) {
  button:disabled { opacity: 1; }
  button.primary { border-width: 3px; }
  button.danger { border: 4px double; }
  .tile.gap { border-color: GrayText; }
  .tile.marked { forced-color-adjust: none; border-color: CanvasText; border-bottom-width: 4px; background: var(--mark, Mark); box-shadow: none; color: var(--mark-ink, MarkText); }
}
