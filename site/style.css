@import "stet/look";

@palette { color: #c2362b; gray: warm }

:root {
  --ink: #3b2f2a;
  --soft-ink: #6f5f52;
  --paper: #f6eedb;
  --sheet: #fffaf0;
  --rule: #e3d5b8;
  --tile: #fff7e0;
  --wood: #7d5636;
  --post-red: #c2362b;
  --moss: #3d7440;
  --gold: #e9b93c;
  --font-heading: "Iowan Old Style", "Palatino Linotype", Palatino, Georgia, "DejaVu Serif", serif;
  --radius: 10px;
}

body { background: var(--paper); color: var(--ink); }
h1, h2, h3 { font-family: var(--font-heading); font-weight: 700; }

@media (prefers-reduced-motion: reduce) {
  *, ::before, ::after { animation: none !important; transition: none !important; }
}
