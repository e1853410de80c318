/* With large text, the days may take two rows. */
.week {
  display: grid;
  grid-template-columns: repeat(auto-fit, minmax(var(--narrowest-day, 3.4em), 1fr));
  gap: 4px;
  margin: 0;
  padding: 0;
  font-size: 0.8rem;
  list-style: none;
}

li { display: grid; }

.day {
  display: grid;
  grid-template: auto 1fr / minmax(0, 1fr);
  place-items: center;
  min-height: 52px;
  padding: 3px;
  border: 1px solid var(--rule);
  border-radius: 8px;
  color: var(--soft-ink);
  font-size: inherit;
  cursor: pointer;
}

.day:hover { border-color: var(--wood); background: var(--sheet); }
li[aria-current] .day { border-color: var(--ink); background: var(--sheet); box-shadow: inset 0 0 0 1px var(--ink); color: var(--ink); }
.day .stamp { max-width: 100%; }
.forecast { display: flex; flex-wrap: wrap; gap: 0 8px; justify-content: center; }
.forecast span { display: inline-flex; gap: 3px; align-items: center; }

/* The dotted outline, in the color of what's behind, makes the perforations. */
.stamp {
  display: inline-block;
  width: 3.1em;
  outline: 0.25em dotted var(--behind, var(--paper));
  outline-offset: -0.13em;
  background: var(--post-red);
  color: #fff;
  font: 700 1em/2.1 var(--font-heading);
  text-align: center;
  rotate: -3deg;
  animation: stick 350ms ease-in;
}

.stamp:focus-visible { outline: 2px solid var(--ink); outline-offset: 2px; }
.gold { background: var(--gold); color: var(--ink); rotate: 2deg; }

@keyframes stick {
  from { scale: 2.2; opacity: 0; }
}

/* A stamp is called gold or red, so it keeps its color. */
@media (forced-colors: active) {
  .week { --narrowest-day: 4em; }
  li[aria-current] .day { border-width: 4px; }
  .stamp { --behind: Canvas; forced-color-adjust: none; }
  .stamp:focus-visible { outline-color: Highlight; }
}
