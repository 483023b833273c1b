@import "stet/look";

@palette { color: #c2352a; gray: warm }

/* The page is a sheet of album paper, so it stays light whatever the device prefers. */
:root {
  color-scheme: light;
  --font-sans: Georgia, "Liberation Serif", serif;
  --font-heading: Georgia, "Liberation Serif", serif;
  --font-size: 17px;
  --radius: 5px;
  --paper: #f1e8d5;
  --card-paper: #fbf6e9;
  --ink: #2b2320;
  --faded-ink: #6a5b4b;
  --rule: #d3c4a5;
  --scarlet: #b82c22;
  --pass: #2c6b41;
  --gold: #a8730d;
  --darkroom: #211a16;
}

html, body { background: var(--paper); color: var(--ink) }

/* With forced colors, Stet's look highlights a button that's pressed, current or chosen, and the
   browser no longer overrides our colors in it. So wherever we color such a button, it's like this. */
@media (forced-colors: none) {
  button:not(.primary, .ghost, .plain, [role="tab"]) { background: var(--card-paper); box-shadow: 0 0 0 1px #a8977a }
  button.ghost:hover { background: rgb(60 40 10 / 0.08) }
}

h1, h2, h3, p { margin: 0 }

/* A replay returns to the page as it was, so that mustn't scroll behind it. */
:root:has(.replay) { overflow: hidden }

.page { max-width: 1500px; margin: 0 auto; padding: 0.7rem 1.25rem 3rem; outline: none }

.masthead { display: flex; flex-wrap: wrap; align-items: baseline; gap: 0 1rem; margin-bottom: 0.5rem }
.masthead h1 { font-size: 1.9rem; letter-spacing: -0.01em }
.masthead button { align-self: center; margin-inline-start: auto }
.masthead p { color: var(--faded-ink); font-style: italic }

.below-stage { display: grid; grid-template-columns: 1fr min(42%, 30rem); gap: 1rem 2rem; margin-top: 1.1rem }

@media (max-width: 700px) {
  .below-stage { grid-template-columns: 1fr }
  .page { padding-inline: 0.6rem }
  .masthead h1 { font-size: 1.45rem }
  .masthead p { display: none }
}

@media (max-height: 480px) {
  .masthead h1 { font-size: 1.2rem }
  .below-stage { grid-template-columns: 1fr 30%; gap: 1rem; margin-top: 0.6rem }
  .under-way .masthead, .under-way [role="tablist"] { display: none }
}
