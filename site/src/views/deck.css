.deck { display: grid; gap: 0.7rem; align-content: start; justify-items: start }

.cue { font-size: 1.4rem; font-weight: bold; line-height: 1.25 }
.cue.urgent { color: var(--scarlet) }

.run { width: 4.5rem; height: 3rem; touch-action: none; user-select: none; -webkit-user-select: none }
button.run.held { background: var(--scarlet); color: white }

.suspicion { gap: 0.15rem; width: 8rem; font-size: 0.85rem; color: var(--faded-ink) }

.keys { color: var(--faded-ink) }
