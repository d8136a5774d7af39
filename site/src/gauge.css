.gauge {
  position: fixed;
  top: 4.25rem;
  right: 1rem;
  bottom: 1rem;
  display: grid;
  grid-template-rows: auto 1fr;
  gap: 0.6rem;
  width: 12.5rem;
  max-height: 34rem;
  padding: 0.7rem 0.6rem;
  border: 1px solid var(--edge);
  border-radius: 1rem;
  background: var(--glass);
}

header { display: grid; padding-inline: 0.3rem }
.height { font: 1.7rem/1.1 var(--font-heading); font-variant-numeric: tabular-nums lining-nums }
.charted { color: var(--dim); font-size: 0.8rem }

.ladder { display: grid; grid-template-columns: 1fr 1.75rem; gap: 0.25rem; min-height: 0 }

/* The air that she knows nothing about is hatched. */
ol {
  position: relative;
  margin: 0;
  padding: 0;
  overflow: hidden;
  border-radius: 0.6rem;
  background: repeating-linear-gradient(135deg, rgb(170 190 255 / 0.09) 0 1px, transparent 1px 8px);
  list-style: none;
}

li { position: absolute; inset-inline: 0; margin: 0; animation: arrive 1.2s }

li button {
  display: flex;
  align-items: center;
  justify-content: start;
  gap: 0.5rem;
  width: 100%;
  height: 100%;
  min-height: 0;
  padding: 0 0.45rem;
  border-radius: 0;
  background: color-mix(in srgb, currentColor 9%, #0e1530);
  box-shadow: 0 1px #070b1d inset;
  color: inherit;
  text-align: start;
  outline-offset: -2px;
  transition: background 0.3s;
}

li button:hover { background: color-mix(in srgb, currentColor 18%, #0e1530) }
li button[aria-current] { background: color-mix(in srgb, currentColor 28%, #0e1530) }

.about { display: grid; font-size: 0.76rem; line-height: 1.25 }
.about b { font-size: 0.84rem; font-weight: 600 }
.heading { color: var(--moonlight) }
.speed, .age { color: var(--dim) }
.about:has(.age) { line-height: 1.15 }

.doubtful :is(.arrow, .about, .off) { opacity: 0.62 }
li .doubt { position: absolute; right: 0.4rem; bottom: 0.3rem; color: var(--moonlight); font-size: 1.1rem; font-weight: 700; line-height: 1 }

.arrow { display: grid; flex: none; place-items: center }
li .arrow { width: 1.8rem; height: 1.8rem; border: 1.5px solid; border-radius: 50%; font-size: 1.1rem }

/* The star is above its line's arrow, and the degrees are beneath. */
.starred { background: #0e1530 }
.starred button { border-radius: 0.6rem; box-shadow: 0 0 0 1px var(--lamp) inset }
.star, .off { position: absolute; left: 0; display: grid; justify-items: center; width: 2.7rem; color: var(--lamp); line-height: 1 }
.star { bottom: calc(50% + 0.95rem); font-size: 0.85rem }
.star :global(svg) { width: 1em; height: 1em; fill: currentColor }
.off { top: calc(50% + 1rem); font-size: 0.72rem; white-space: nowrap }

.rail { position: relative }
.rail::before, .ground { position: absolute; bottom: 0; left: calc(50% - 2px); width: 4px; border-radius: 2px }
.rail::before { content: ""; height: 100%; background: var(--edge) }
.ground { left: 20%; width: 60%; background: #35506a }

/* A little balloon. */
.her {
  position: absolute;
  left: 50%;
  width: 0.8rem;
  height: 0.8rem;
  border-radius: 50% 50% 15% 50%;
  background: #ff8a52;
  box-shadow: 0 0 10px #ffb254;
  translate: -50% 50%;
  rotate: 45deg;
}

/* The slider runs from 40 to 700 m of the chart's 710, and its thumb's middle stops short of each end. */
input {
  position: absolute;
  bottom: calc(100% * 40 / 710 - 0.75rem);
  left: 0;
  width: 100%;
  height: calc(100% * 660 / 710 + 1.5rem);
  margin: 0;
  padding: 0;
  background: none;
  writing-mode: vertical-lr;
  direction: rtl;
  appearance: none;
  cursor: ns-resize;
  touch-action: none;
}

input::-webkit-slider-runnable-track { width: auto; height: auto; background: none }
input::-moz-range-track { background: none }

input::-webkit-slider-thumb {
  width: 1.5rem;
  height: 1.5rem;
  margin: 0 0.125rem;
  border: 2px solid var(--moonlight);
  border-radius: 50%;
  background: none;
  box-shadow: none;
  appearance: none;
}

input::-moz-range-thumb {
  box-sizing: border-box;
  width: 1.5rem;
  height: 1.5rem;
  border: 2px solid var(--moonlight);
  border-radius: 50%;
  background: none;
}

@keyframes arrive { from { opacity: 0; filter: brightness(3) } }

@media (max-height: 570px) { .about:has(.age) .speed { display: none } }
@media (max-height: 530px) { .speed { display: none } }
@media (420px < height <= 480px) { .about:has(.age) { font-size: 0.7rem; line-height: 1 } }

/* A short line has no room for the degrees, and its arrow makes way for the star. */
@media (max-height: 550px), (max-width: 760px) {
  .off { width: 1px; height: 1px; overflow: hidden; clip-path: inset(50%) }
}

@media (420px < height <= 550px) and (width > 760px) {
  .starred .arrow { margin-top: 0.8rem; border: 0 }
  .star { bottom: calc(50% + 0.25rem) }
}

/* On a small screen the chart is only its arrows. The words stay for a screen reader. */
@media (max-width: 760px), (max-height: 420px) {
  .gauge { right: 0.5rem; bottom: 5rem; width: 4.7rem; max-height: 21rem; padding: 0.5rem 0.2rem 0.5rem 0.35rem }
  header { padding: 0; text-align: center }
  .height { font-size: 1.15rem }
  .ladder { gap: 0 }
  li button { justify-content: center; padding: 0 }
  li .arrow { width: 1.5rem; height: 1.5rem; border: 0 }
  :is(.doubtful, .starred) .arrow { margin-right: 0.6rem }
  li .doubt { right: 0.15rem; bottom: calc(50% - 0.5rem); font-size: 1rem }
  .star { right: 0.1rem; bottom: calc(50% - 0.375rem); left: auto; width: auto; font-size: 0.75rem }
  .starred.doubtful .star { bottom: calc(50% + 0.05rem) }
  .starred.doubtful .doubt { right: 0.2rem; bottom: calc(50% - 0.9rem); font-size: 0.9rem }
  .charted, .about { position: absolute; width: 1px; height: 1px; overflow: hidden; clip-path: inset(50%) }
}
