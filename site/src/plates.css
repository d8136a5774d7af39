figure { margin: 0; --map-track: 2.4px }

svg {
  display: block;
  width: 100%;
  height: auto;
  border: 6px solid #fffaf0;
  background: #121b3d;
  box-shadow: 0 2px 8px rgb(60 40 10 / 0.35);
  font-family: var(--font-sans);
}

figcaption { margin-top: 0.5rem; color: var(--faint-ink); font-size: 0.92rem; font-style: italic; text-align: center }

text { fill: var(--dim); font-size: 11px }
.rule { fill: none; stroke: var(--dim) }
.faint { fill: none; stroke: var(--edge) }
.wind line { stroke-width: 3 }
.wind.unflown line { stroke-dasharray: 6 5 }

.barograph { grid-column: 1 / -1 }
.barograph rect { opacity: 0.16 }
.barograph polygon { fill: #080d22 }
.barograph polyline { fill: none; stroke: var(--moonlight); stroke-width: 2; stroke-linejoin: round }

.swatch {
  display: inline-block;
  width: 0.8rem;
  height: 0.8rem;
  margin-inline: 2px 0.5rem;
  border-radius: 50%;
  box-shadow: 0 0 0 1px var(--ink);
}

.winds { grid-column: 1 / -1; border: 0; background: none; font-size: 1rem }
.winds :global(:is(table, thead, tr, th, td)) { background: none; color: inherit; font-size: inherit }
.winds :global(th) { color: var(--faint-ink); font-size: 0.75rem; letter-spacing: 0.14em; text-transform: uppercase }

/* The barograph shrinks to fit a phone, so its labels are drawn larger. */
@media (max-width: 600px) {
  .barograph text { font-size: 26px; translate: 0 8px }
  .barograph .level { display: none }
  .barograph :global(.pin > *) { scale: 2.2 }
}
