.replay {
  display: grid;
  grid-template: auto clamp(150px, min(100svh - 370px, 80vw), 560px) auto minmax(9rem, 1fr) / minmax(0, 1fr);
  gap: 0.6rem;
  width: 100%;
  max-width: none;
  height: 100dvh;
  max-height: none;
  margin: 0;
  padding: 0.6rem max(1.25rem, 50vw - 730px);
  border: 0;
  border-radius: 0;
  background: var(--paper);
  color: var(--ink);
}

.replay > :global(*) { margin: 0 }

header, .transport, .readout { display: flex; align-items: center; gap: 0.5rem }
.readout { flex-wrap: wrap; row-gap: 0.2rem }

h2 { flex: 1; font-size: 1.3rem; line-height: 1.2 }

.kind {
  padding: 0.15rem 0.5rem;
  border-radius: 3px;
  background: var(--ink);
  color: var(--card-paper);
  font-size: 0.85em;
}

.transport button { flex: none }

.slider { position: relative; flex: 1; min-width: 0 }
.slider input { display: block; width: 100%; height: 44px; margin: 0; touch-action: none }

/* The thumb's middle stops short of each end of the slider by half its width. */
.marks { position: absolute; inset: 4px 8px; pointer-events: none }
.marks span { position: absolute; translate: -50%; border: 5px solid transparent; border-top: 9px solid var(--scarlet); border-bottom: 0 }
.marks .good { border-top-color: var(--pass) }

/* Its width is fixed, so that the slider never moves under a thumb. */
.time { flex: none; width: 7rem; text-align: end; white-space: nowrap; font-variant-numeric: lining-nums tabular-nums }

/* These scroll by themselves, so that the stage stays in view as a moment is chosen. */
.details { display: grid; grid-template-columns: minmax(0, 1fr); gap: 0.5rem; align-content: start; overflow: hidden auto }

.holding { flex: none; width: 8.5rem; padding: 0.3rem 0; border-radius: var(--radius); box-shadow: inset 0 0 0 1px var(--rule); color: var(--faded-ink); font-size: 0.95rem; text-align: center }
.holding.held { background: var(--scarlet); box-shadow: none; color: white; font-weight: bold }

/* Its room is kept while it's empty, so that the moments never move under a thumb. */
.sighting { flex: 1 0 9rem; min-height: 2.3em; align-content: center; color: var(--scarlet); font-size: 0.9rem; font-weight: bold; line-height: 1.15 }

.moments { margin: 0; padding: 2px; list-style: none }
.moments li { margin: 0 }
.moments button { display: flex; gap: 0.6rem; align-items: baseline; justify-content: start; width: 100%; padding: 0.3rem 0.5rem; text-align: start; white-space: normal }
.moments b { flex: 0 0 2.9em; text-align: end; white-space: nowrap }

@media (forced-colors: none) {
  .transport button[aria-pressed="true"] { background: var(--ink); color: var(--card-paper) }
  .moments [aria-current="true"] { background: rgb(60 40 10 / 0.1); box-shadow: inset 4px 0 var(--ink) }
  .moments b { color: var(--scarlet) }
  .moments .good b { color: var(--pass) }
}

/* On a touch screen, whatever was tapped last goes on counting as under the pointer. */
@media (hover: hover) {
  .moments button:hover span { text-decoration: underline }
}

.details :global(.strip) { margin: 4px }

@media (min-width: 701px) and (min-height: 481px) {
  .details { grid-template: auto minmax(0, 1fr) / minmax(0, 1fr) min(42%, 30rem); column-gap: 2rem }
  .details :global(.strip) { grid-area: 1 / 2 / -1 }
  .moments { overflow-y: auto }
}

@media (max-width: 700px), (max-height: 480px) {
  .replay { gap: 0.4rem; padding: 0.4rem 0.6rem }
  h2 { font-size: 1.05rem }
  .time { width: 3.2rem }
  .time small { display: none }
}

/* On an upright phone, the slider has a line to itself. */
@media (max-width: 519px) {
  .transport { flex-wrap: wrap; row-gap: 0 }
  .slider { order: -1; flex-basis: 100% }
  .time { margin-inline-start: auto }
}

/* On a phone that's held sideways, the rest goes beside the stage. */
@media (max-height: 480px) and (min-width: 520px) {
  .replay { grid-template: auto minmax(0, 1fr) auto / minmax(0, 1fr) 31%; column-gap: 0.6rem }
  .details { grid-area: 1 / 2 / -1 }
  .details :global(.strip) { margin-inline: 10px }
  .moments { font-size: 0.9rem }
}
