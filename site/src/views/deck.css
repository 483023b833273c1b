.deck { display: grid; gap: 0.7rem; align-content: start; justify-items: start }

.cue { font-size: 1.4rem; font-weight: bold; line-height: 1.25 }
.cue.urgent { color: var(--scarlet) }

.run { width: 4.5rem; height: 3rem; touch-action: none; user-select: none; -webkit-user-select: none }
button.run.held { background: var(--scarlet); color: white }

.suspicion { gap: 0.15rem; width: 8rem; font-size: 0.85rem; color: var(--faded-ink) }

progress { height: 0.6rem; background: var(--rule) }
progress::-webkit-progress-bar { height: 100%; background: var(--rule) }
progress::-webkit-progress-value { height: 100% }

@media (forced-colors: active) {
  button.run.held { forced-color-adjust: none; background: Highlight; color: HighlightText }
  progress { forced-color-adjust: none; outline: 1px solid CanvasText; background: Canvas }
  progress::-webkit-progress-bar { background: Canvas }
  progress::-webkit-progress-value { background: Highlight }
  progress::-moz-progress-bar { background: Highlight }
}

.keys { color: var(--faded-ink) }
kbd { margin-inline: 0.1rem; border: 1px solid #a8977a; background: var(--card-paper); color: var(--ink) }

/* Two lines are kept for the cue, so that the buttons never move out from under a thumb. */
@media (max-width: 700px) {
  .cue { min-height: 2.5em; font-size: 1.15rem }
  .run { width: calc(50% - 0.5rem); height: 4rem }
  .deck { justify-items: stretch }
  .suspicion { flex: 1 0 6rem }
}

@media (max-height: 480px) {
  .deck { gap: 0.3rem }
  .cue { font-size: 1.05rem }
  .suspicion { width: 5rem }
}
