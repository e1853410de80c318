.shop-heading { display: flex; gap: 8px; align-items: center; justify-content: space-between; }
.shop-heading h2 { margin: 0; font-size: 1.25rem; }

.tray {
  --tile-size: 28px;
  display: flex;
  flex-wrap: wrap;
  gap: 4px;
  align-content: center;
  justify-content: center;
  min-height: 84px;
  padding: 8px;
  border: 3px solid #a57a50;
  border-radius: 10px;
  background: var(--wood);
  box-shadow: inset 0 3px 8px #0006;
}

.tray .tile { border-color: #fff0; box-shadow: 0 2px 0 #4d3320; }
.tray .tile.gap { border-color: #fff6; background: none; box-shadow: none; color: #fff7; }

.bench { display: grid; flex: 1; grid-template-columns: 310px 1fr; gap: 12px; }

@media (max-width: 560px) {
  .bench { grid-template-columns: 1fr; }
}
