.classes { margin-bottom: 0.6rem }
.classes :global([role="tablist"]) { margin: 0; overflow-x: auto }
.classes :global([role="tab"]) { white-space: nowrap }

@media (forced-colors: none) {
  .tally { color: var(--gold) }
}
