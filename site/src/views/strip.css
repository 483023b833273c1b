.strip { margin: 0; min-width: 0 }

.film { position: relative; background: var(--darkroom); box-shadow: 0 0 0 4px var(--darkroom) }

canvas { position: relative; display: block; width: 100%; height: auto }

.pass {
  position: absolute;
  inset-block: 0;
  display: grid;
  place-content: center;
  text-align: center;
  color: #b9a584;
  font-size: 0.85rem;
  font-style: italic;
  line-height: 1.1;
  outline: 1px dashed #5c4d3d;
  outline-offset: -3px;
}

.arrow { font-size: 1.6rem; font-style: normal }

.slit { position: absolute; inset-block: 0; width: 2px; background: #fff3b8; box-shadow: 0 0 8px 2px #ffd75e }
.slit.capped { background: #9a9184; box-shadow: none }

@media (forced-colors: active) {
  .slit, .slit.capped { background: CanvasText }
}

.runner {
  position: absolute;
  bottom: -10px;
  width: 14px;
  height: 14px;
  translate: -50%;
  border: 2px solid var(--card-paper);
  border-radius: 50%;
  background: var(--scarlet);
}

figcaption { position: relative; height: 1.3rem; margin-top: 10px; font-size: 0.85rem; color: var(--ink) }
figcaption span { position: absolute; translate: -50%; white-space: nowrap }
