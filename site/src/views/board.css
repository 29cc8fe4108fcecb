.board {
  position: relative;
  overflow: hidden;
  border-radius: 14px;
  box-shadow: 0 0 0 1px var(--border);
  cursor: crosshair;
  touch-action: none;
  user-select: none;
}

.board.movable { cursor: move; }
.board.mirror { aspect-ratio: 4 / 5; }
.board.paper { aspect-ratio: 5 / 4; }

small {
  display: none;
  position: absolute;
  inset: auto 0 0;
  padding: 0.15rem 0.5rem;
  background: rgb(0 0 0 / 0.7);
  color: white;
  font-size: 0.75rem;
  text-align: center;
  pointer-events: none;
}

.board:focus-visible small { display: block; }
