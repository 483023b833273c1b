.stage { overflow: hidden; border-radius: 6px; box-shadow: 0 0 0 2px var(--ink); outline: none }

.paused canvas { opacity: 0.55 }

/* The stage takes what height is left once the rest of the game fits in the window. */
canvas {
  display: block;
  width: 100%;
  height: clamp(220px, min(100svh - 345px, 80vw), 560px);
  cursor: pointer;
  touch-action: none;
  user-select: none;
  -webkit-user-select: none;
}

/* On a phone that's held sideways, the stage needs most of the window. */
@media (max-height: 480px) {
  canvas { height: calc(100svh - 128px) }
}

/* A replay's stage fills the room that it's given, and there's nothing to press on it. */
.replayed { position: relative }
.replayed canvas { position: absolute; height: 100%; cursor: auto; touch-action: auto }
