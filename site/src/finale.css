.certificate {
  --behind: #fff;
  display: grid;
  flex: 1;
  gap: 18px;
  place-content: center;
  padding: 28px 16px;
  border: 8px solid;
  border-image: var(--airmail) 8;
  background: #fff;
  text-align: center;
}

.certificate > * { margin: 0; }
.issuer { color: var(--soft-ink); font-size: 0.75rem; letter-spacing: 0.12em; text-transform: uppercase; }
h2 { font-size: 1.5rem; text-wrap: balance; }
.album { display: flex; flex-wrap: wrap; gap: 10px 6px; justify-content: center; padding: 0; list-style: none; }
.album button { display: grid; gap: 2px; justify-items: center; color: var(--soft-ink); font-size: 0.8rem; cursor: pointer; }
.mount { margin-bottom: 4px; font-size: 1.1rem; }
.cost { padding: 0 5px; border-radius: 4px; }
.costly { background: var(--pale-gold); color: var(--ink); font-weight: 700; }
.second-try { justify-self: center; }
.score { font: 1.1rem var(--font-heading); }
.score b { display: block; color: var(--post-red); font-size: 4rem; line-height: 1.1; }
.records { color: var(--soft-ink); }

@media (forced-colors: active) {
  .costly { forced-color-adjust: none; background: Mark; color: MarkText; }
}
