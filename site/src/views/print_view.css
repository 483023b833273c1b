.print-view { display: grid; grid-template-columns: minmax(20rem, 1fr) auto; gap: 1rem 2rem }

/* It's the color of the mount, so that a print of any length seems to fill it. */
.frame {
  --picture-height: clamp(150px, min(100svh - 385px, 42vw), 540px);
  grid-column: 1 / -1;
  height: var(--picture-height);
  scroll-margin: 0.4rem;
  overflow: hidden;
  border-radius: 6px;
  background: #eadcbd;
  box-shadow: 0 1px 6px rgb(60 40 10 / 0.35);
}

.frame p { padding: 3rem 1rem; text-align: center }
.frame :global(.zoomable-frame) { flex: 1; min-width: 0; min-height: 0; background: none }

/* The zoom buttons have a margin of their own, so that they're never over the picture. */
.frame :global(.zoomable) { display: flex }
.frame :global(.zoomable-buttons) { position: static; flex-direction: column; align-self: end; margin: 4px }

.summary { display: grid; gap: 0.7rem; align-content: start }

h2 { font-size: 1.9rem; line-height: 1.1; color: var(--scarlet) }
h2.passed { color: var(--pass) }

ul { margin: 0; padding: 0; list-style: none }
li { margin: 0 }

.stars li { display: grid; grid-template-columns: 1.3rem 7.6rem 1fr; align-items: baseline; color: var(--faded-ink) }
.stars span { font-size: 1.15rem }
.stars .earned b { color: var(--ink) }
.stars .earned span { color: var(--gold) }

.register { display: flex; gap: 0.7rem; align-items: start }

.register li {
  --verdict: var(--scarlet);
  display: grid;
  gap: 0.25rem;
  width: 10.6rem;
  padding: 0.5rem;
  background: var(--card-paper);
  box-shadow: 0 1px 4px rgb(60 40 10 / 0.3);
}

.register .present { --verdict: var(--pass) }

.close-up { position: relative; overflow: hidden; width: 7.2rem; aspect-ratio: 1; margin-inline: auto }
.close-up img { position: absolute; width: auto; max-width: none }

h3 { display: flex; justify-content: space-between; align-items: center; font-size: 1.05rem }

.stamp {
  padding: 0 0.3rem;
  border: 2px solid;
  border-radius: 3px;
  color: var(--verdict);
  font-size: 0.72rem;
  letter-spacing: 0.06em;
  text-transform: uppercase;
  rotate: -5deg;
}

.gauge { position: relative; height: 7px; margin-top: 0.15rem; background: var(--rule) }
.believed { position: absolute; inset-block: 0; background: #7fb58e }
.needle { position: absolute; inset-block: -3px; width: 3px; translate: -50%; background: var(--ink) }

@media (forced-colors: active) {
  .gauge { forced-color-adjust: none; outline: 1px solid CanvasText; background: Canvas }
  .believed { background: Highlight }
  .needle { outline: 1px solid Canvas; background: CanvasText }
}

.width, .remark { font-size: 0.8rem; line-height: 1.2 }
.remark { color: var(--faded-ink); font-style: italic }

@media (max-width: 960px) {
  .print-view { grid-template-columns: minmax(0, 1fr) }
  .register { gap: 0.4rem }
  .register li { flex: 1; min-width: 0; max-width: 12rem }
  .close-up { width: 100% }
  h3 { flex-wrap: wrap }
}

/* An upright phone has no width to spare, so the margin goes under the picture. */
@media (max-width: 700px) and (min-height: 481px) {
  .frame { height: calc(var(--picture-height) + 40px) }
  .frame :global(.zoomable) { flex-direction: column }
  .frame :global(.zoomable-buttons) { flex-direction: row }
}

/* On a phone that's held sideways, the buttons only fit in with the picture if they come first. */
@media (max-height: 480px) {
  .stars { order: 1 }
}
