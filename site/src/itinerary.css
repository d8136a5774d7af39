.itinerary {
  position: fixed;
  top: 1rem;
  left: 1rem;
  width: 17rem;
  padding: 0.7rem 0.4rem 0.4rem;
  border: 1px solid var(--edge);
  border-radius: 1rem;
  background: var(--glass);
}

header { display: flex; align-items: baseline; justify-content: space-between; padding: 0 0.5rem 0.4rem }
.clock { font: 1.7rem/1.1 var(--font-heading); font-variant-numeric: tabular-nums lining-nums }
header .seen { color: var(--dim); font-size: 0.8rem }

ol { margin: 0; padding: 0; list-style: none }
li { margin: 0 }

button {
  display: flex;
  align-items: center;
  gap: 0.5rem;
  width: 100%;
  min-height: 1.75rem;
  padding: 0 0.5rem;
  border-radius: 0.5rem;
  font-size: 0.85rem;
  white-space: nowrap;
}

button:hover { background: var(--edge) }

.mark {
  display: grid;
  flex: none;
  place-items: center;
  width: 1.15rem;
  height: 1.15rem;
  border-radius: 50%;
  background: var(--lamp);
  color: #2a1600;
  font-size: 0.72rem;
  font-weight: 700;
  line-height: 1;
}

.name { flex: 1; overflow: hidden; text-align: start; text-overflow: ellipsis }
.distance { color: var(--dim); font-size: 0.78rem; font-variant-numeric: tabular-nums }
li.seen { color: var(--dim) }
li.seen .mark, .home .mark { background: none; box-shadow: 0 0 0 1px var(--dim) inset; color: var(--moonlight) }

.goal { display: none }

/* On a large screen her goal's row stands out instead. */
@media (width > 760px) and (height > 500px) {
  button[aria-current] { background: rgb(255 200 118 / 0.16); box-shadow: 0 0 0 1px var(--lamp) inset; color: var(--lamp) }
}

/* On a small screen it's a row of numbers, with the name and distance of one beneath. */
@media (max-width: 760px), (max-height: 500px) {
  .itinerary { top: 0.5rem; left: 0.5rem; width: auto; max-width: calc(100vw - 10.75rem); padding: 0.4rem 0.2rem 0.1rem }
  header { gap: 0.6rem; padding: 0 0.4rem }
  .clock { font-size: 1.15rem }
  ol { display: flex; flex-wrap: wrap }
  button { padding: 0 0.1rem }
  button :global(.arrow) { display: none }
  .name, .distance { position: absolute; width: 1px; height: 1px; overflow: hidden; clip-path: inset(50%) }
  .goal { display: flex; justify-content: space-between; gap: 0.5rem; margin: 0; padding: 0 0.4rem 0.25rem; font-size: 0.8rem; line-height: 1.2 }
  .goal > :last-child { color: var(--dim); font-variant-numeric: tabular-nums; white-space: nowrap }
}
