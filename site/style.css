@import "stet/look";

@palette { color: #c2362b; gray: warm }

:root {
  --ink: #3b2f2a;
  --soft-ink: #6f5f52;
  --paper: #f6eedb;
  --sheet: #fffaf0;
  --rule: #e3d5b8;
  --tile: #fff7e0;
  --wood: #7d5636;
  --post-red: #c2362b;
  --moss: #3d7440;
  --gold: #e9b93c;
  --airmail: repeating-linear-gradient(135deg, #c2362b 0 8px, #fff 0 14px, #35507a 0 22px, #fff 0 28px);
  --font-heading: "Iowan Old Style", "Palatino Linotype", Palatino, Georgia, "DejaVu Serif", serif;
  --radius: 10px;
  --toolbar-room: 4.25rem;
}

html, body, .page { background: var(--paper); color: var(--ink); }
h1, h2, h3 { font-family: var(--font-heading); font-weight: 700; }

/* The page's frame. Whatever holds words is measured in rem, and the layout changes at widths in em,
   so both follow the browser's font size. Only a phone's smaller type goes by pixels, so that a
   larger setting never makes any text smaller. */

/* The picture shrinks in a short window, so that the postmistress stays in sight. */
.page { max-width: calc(clamp(35rem, (100dvh - 330px) / 0.6, 60rem) + 33.75rem + 58px); margin: 0 auto; padding: 0 20px 16px; }
.masthead { display: flex; flex-wrap: wrap; gap: 8px; align-items: center; padding: 10px 0; }
.masthead button { background: var(--sheet); }
.masthead h1 { display: flex; gap: 10px; align-items: center; margin: 0 auto 0 0; font-size: 1.5rem; }
main { display: grid; grid-template-columns: minmax(0, 1fr) 33.75rem; gap: 18px; }
.outdoors { container-type: inline-size; display: flex; flex-direction: column; gap: 12px; min-width: 0; }
.frame { overflow: hidden; border: 2px solid var(--ink); border-radius: 14px; }

.desk {
  display: flex;
  flex-direction: column;
  gap: 12px;
  min-width: 0;
  padding: 14px 16px 0;
  border: 1px solid var(--rule);
  border-radius: 14px;
  outline: none;
  background: var(--sheet);
}

.desk-heading { display: flex; flex-wrap: wrap; gap: 8px; align-items: center; justify-content: space-between; min-height: 34px; }
.desk-heading h2 { flex: 1 1 min-content; margin: 0; font-size: 1.25rem; }

dialog { background: var(--sheet); color: var(--ink); }

.toolbar {
  position: sticky;
  z-index: 1;
  bottom: 0;
  display: flex;
  flex-wrap: wrap;
  gap: 2px;
  align-items: center;
  margin-top: auto;
  padding: 10px 0;
  background: var(--sheet);
}

/* Whatever is scrolled into view has to clear the toolbar, apart from the toolbar's own buttons. */
html { scroll-padding-bottom: var(--toolbar-room); }
.toolbar button { scroll-margin-bottom: calc(-1 * var(--toolbar-room)); }

.toolbar .primary { margin-inline-start: auto; min-height: 42px; font-size: 1rem; font-weight: 600; }

@media (max-width: 1040px), (max-width: 53em) {
  .page { max-width: max(760px, 38rem); padding-inline: 10px; }
  main { grid-template-columns: minmax(0, 1fr); gap: 12px; }
  .desk { padding-inline: 10px; }
}

@media (max-width: 35em) {
  .masthead h1 { width: 100%; }
  .masthead button { flex: 1; }
  .toolbar { gap: 0; padding: 6px 0; }
  .toolbar .ghost { flex-direction: column; gap: 2px; height: auto; padding: 4px clamp(3px, 5vw - 14px, 8px); }
}

/* With large text on a phone, a dialog needs its margins, and the main button a row. */
@media (width < 20em), (360px <= width < 22.5em) {
  :root { --toolbar-room: 7rem; }
  dialog { padding: 16px; }
  .toolbar { row-gap: 4px; }
  .toolbar .ghost { flex: 1; }
  .toolbar .primary { width: 100%; }
}

@media (max-width: 560px) {
  .masthead h1 { font-size: 1.3rem; }
  .desk-heading h2 { font-size: 1rem; }
  .toolbar .ghost { font-size: 0.72rem; }
}

@media (max-width: 359px) {
  .toolbar .primary { padding-inline: 6px; font-size: 0.875rem; }
}

/* Letter tiles, which appear in the address book, in the box and on envelopes. */

.tiles { display: inline-flex; gap: 2px; }

.tile {
  display: inline-grid;
  place-items: center;
  width: var(--tile-size, 1.4375rem);
  height: calc(var(--tile-size, 1.4375rem) * 1.14);
  border: 1px solid #d2bf98;
  border-radius: 4px;
  background: var(--tile);
  box-shadow: 0 1px 0 #d2bf98;
  color: var(--ink);
  font: 700 calc(var(--tile-size, 1.4375rem) * 0.68) / 1 var(--font-heading);
}

.tile.gap { border-style: dashed; background: none; box-shadow: none; }
.tile.marked { border-color: #0003; background: var(--mark, #f5d27a); color: var(--mark-ink, var(--ink)); }

@media (prefers-reduced-motion: reduce) {
  *, ::before, ::after { animation: none !important; transition: none !important; }
}

/* High contrast takes away fills and shadows, so each sheet says again what its colors told. */
@media (forced-colors: active) {
  button:disabled { opacity: 1; }
  button.primary { border-width: 3px; }
  button.danger { border: 4px double; }
  .tile.gap { border-color: GrayText; }
  .tile.marked { forced-color-adjust: none; border-color: CanvasText; border-bottom-width: 4px; background: var(--mark, Mark); box-shadow: none; color: var(--mark-ink, MarkText); }
}
