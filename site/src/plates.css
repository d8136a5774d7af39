figure { margin: 0; --map-track: 2.4px }

svg {
  display: block;
  width: 100%;
  height: auto;
  border: 6px solid #fffaf0;
  background: #121b3d;
  box-shadow: 0 2px 8px rgb(60 40 10 / 0.35);
  font-family: var(--font-sans);
}

figcaption { margin-top: 0.5rem; color: var(--faint-ink); font-size: 0.92rem; font-style: italic; text-align: center }

text { fill: var(--dim); font-size: 11px }
.rule { fill: none; stroke: var(--dim) }
.faint { fill: none; stroke: var(--edge) }
.wind line { stroke-width: 3 }
.wind.unflown line { stroke-dasharray: 6 5 }

.barograph { grid-column: 1 / -1 }
.barograph rect { opacity: 0.16 }
.barograph polygon { fill: #080d22 }
.barograph polyline { fill: none; stroke: var(--moonlight); stroke-width: 2; stroke-linejoin: round }

.swatch {
  display: inline-block;
  width: 0.8rem;
  height: 0.8rem;
  margin-inline: 2px 0.5rem;
  border-radius: 50%;
  box-shadow: 0 0 0 1px var(--ink);
}

.winds, .spells > :global(div) { grid-column: 1 / -1; border: 0; background: none; font-size: 1rem }
:is(.winds, .spells) :global(:is(table, thead, tr, th, td)) { background: none; color: inherit; font-size: inherit }
.winds :global(th) { color: var(--faint-ink); font-size: 0.75rem; letter-spacing: 0.14em; text-transform: uppercase }
.winds .doubtful { color: var(--faint-ink) }
.wind.doubtful { opacity: 0.55 }

/* A whole night's grid just fits a wide page, and scrolls by itself on a narrow one. */
.spells { grid-column: 1 / -1; min-width: 0 }
.spells :global(th) { color: var(--faint-ink); font-size: 0.75rem; line-height: 1.15; white-space: normal }
.spells :global(:is(th, td):not(:first-child)) { padding-inline: 0.25rem; text-align: center }
.spells :global(td) { white-space: nowrap }
.way { display: inline-grid; vertical-align: middle }

/* The barograph shrinks to fit a phone, so its labels are drawn larger. */
@media (max-width: 600px) {
  .barograph text { font-size: 26px; translate: 0 8px }
  .barograph .level { display: none }
  .barograph :global(.pin > *) { scale: 2.2 }
}
