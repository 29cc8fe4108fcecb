.board {
  position: relative;
  overflow: hidden;
  border-radius: 14px;
  box-shadow: 0 0 0 1px var(--border);
  cursor: crosshair;
  touch-action: none;
  user-select: none;
}

.board.mirror { aspect-ratio: 4 / 5; }
.board.paper { aspect-ratio: 5 / 4; }

canvas {
  position: absolute;
  inset: 0;
  width: 100%;
  height: 100%;
}

.overlay { pointer-events: none; }
