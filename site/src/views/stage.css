.stage { overflow: hidden; border-radius: 6px; box-shadow: 0 0 0 2px var(--ink); outline: none }

/* The stage takes what height is left once the rest of the game fits in the window. */
canvas {
  display: block;
  width: 100%;
  height: clamp(220px, min(100svh - 345px, 80vw), 560px);
  cursor: pointer;
  touch-action: none;
  user-select: none;
  -webkit-user-select: none;
}
