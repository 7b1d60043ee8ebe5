.chart {
  position: relative;
  min-width: 0;
  min-height: 0;
  overflow: hidden;
  background: rgb(15 40 66);
}

.surface, canvas {
  position: absolute;
  inset: 0;
  width: 100%;
  height: 100%;
  touch-action: none;
}

canvas:focus-visible { outline: 2px solid var(--sun); outline-offset: -2px }

.overlays { position: absolute; top: 0.6rem; left: 0.6rem }
.over-marker { cursor: pointer }
