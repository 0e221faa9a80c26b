@import "stet/look";

@palette { color: #45bdf5 }

html, body {
  overflow: hidden;
  overscroll-behavior: none;
  background: #030814;
}

main {
  position: fixed;
  inset: 0;
  color: #dcebf7;
  background: none;
  -webkit-user-select: none;
  user-select: none;
  -webkit-tap-highlight-color: transparent;
}

canvas {
  position: absolute;
  inset: 0;
  width: 100%;
  height: 100%;
  touch-action: none;
}

canvas.over-squid { cursor: grab }
canvas.over-squid:active { cursor: grabbing }
