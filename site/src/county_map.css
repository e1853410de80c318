.villages { display: grid; gap: 8px; margin: 0; padding: 0; list-style: none; }

.signpost {
  display: flex;
  flex-wrap: wrap;
  gap: 4px 12px;
  align-items: center;
  justify-content: space-between;
  width: 100%;
  padding: 10px 14px;
  border: 1px solid var(--rule);
  border-radius: 10px;
  background: #fff;
  text-align: start;
  cursor: pointer;
}

.signpost:hover { background: var(--paper); }
.signpost[aria-current="true"] { border-color: var(--post-red); box-shadow: inset 0 0 0 1px var(--post-red); }
b { margin-inline-end: 8px; font: 700 1.05rem var(--font-heading); }
small { display: block; color: var(--soft-ink); }
.signpost > :first-child { flex: 1 1 min-content; }
.standing { flex: 1 1 min-content; max-width: max-content; margin-inline-start: auto; text-align: end; }
.snails { display: flex; justify-content: end; }
.badge { margin-block: 2px; background: var(--gold); color: var(--ink); }

@media (forced-colors: active) {
  .signpost[aria-current="true"] { forced-color-adjust: auto; border: 4px solid; color: ButtonText; }
}
