.tray {
  --tile-size: 1.75rem;
  position: relative;
  display: flex;
  flex-wrap: wrap;
  gap: 4px;
  align-content: center;
  justify-content: center;
  min-height: 4.5rem;
  padding: 0.875rem 8px 10px;
  border: 3px solid #a57a50;
  border-radius: 10px;
  background: var(--wood);
  box-shadow: inset 0 3px 8px #0006;
}

.plate {
  position: absolute;
  top: -0.625rem;
  padding: 0 10px;
  border-radius: 3px;
  background: var(--gold);
  font-size: 0.66rem;
  font-weight: 700;
  letter-spacing: 0.08em;
  line-height: 1rem;
  text-transform: uppercase;
}

.key { margin: 6px 7px 0; color: var(--soft-ink); font-size: 0.72rem; line-height: 1.35; }
.tray .tile { border-color: #fff0; box-shadow: 0 2px 0 #4d3320; }
.tray .tile.gap { border-color: #fff6; background: none; box-shadow: none; color: #fff7; }

.bench { display: grid; flex: 1; grid-template-columns: 19.375rem 1fr; gap: 12px; }

@media (forced-colors: active) {
  .tray .tile.gap { border-color: GrayText; color: GrayText; }
}
