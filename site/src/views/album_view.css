.album { display: grid; gap: 0.8rem; justify-items: start; margin-top: 1.5rem; padding-top: 1rem; border-top: 1px solid var(--rule); outline: none }

h2 { font-size: 1.4rem }
h2 small, p { color: var(--faded-ink); font-weight: normal; font-style: italic }

ul {
  display: grid;
  grid-template-columns: repeat(auto-fill, minmax(min(30rem, 100%), 1fr));
  gap: 1.4rem 2rem;
  width: 100%;
  margin: 0;
  padding: 0;
  list-style: none;
}

li { margin: 0 }

.plain { display: grid; grid-template-columns: 1fr auto; gap: 0.4rem 1rem; width: 100%; text-align: start; cursor: zoom-in }

.picture { grid-column: 1 / -1; display: grid; align-items: end; min-height: 4rem }
.picture img { width: 100%; box-shadow: 0 2px 8px rgb(60 40 10 / 0.35); transition: rotate 0.15s }
.plain:hover img { rotate: -0.6deg }

.tally { color: var(--gold) }

.viewer { width: min(1300px, 96vw); max-width: none; background: var(--paper) }
