@import "stet/look";

@palette { color: #ffb254; gray: cool }

:root {
  --font-heading: "Iowan Old Style", "Palatino Linotype", Palatino, Georgia, "Liberation Serif", serif;
  --glass: rgb(9 14 34 / 0.66);
  --edge: rgb(170 190 255 / 0.18);
  --moonlight: #e9eeff;
  --dim: #aab6dc;
  --lamp: #ffc876;
  background: #0a1029;
}

main { color: var(--moonlight) }

.scene {
  position: fixed;
  inset: 0;
  z-index: -2;
  width: 100%;
  height: 100%;
  max-width: none;
  cursor: grab;
  touch-action: none;
}

.scene:active { cursor: grabbing }

/* This darkens the edges of the view, where the words are. */
main::before {
  content: "";
  position: fixed;
  inset: 0;
  z-index: -1;
  background: radial-gradient(120% 105% at 50% 30%, transparent 45%, rgb(4 7 22 / 0.72));
  pointer-events: none;
}

main:has(.welcome)::before { background: linear-gradient(15deg, rgb(4 7 22 / 0.85), transparent 55%) }

.welcome {
  position: fixed;
  left: clamp(1.25rem, 5vw, 5rem);
  bottom: clamp(0.5rem, 5vh, 4rem);
  width: min(29rem, 100vw - 2.5rem);
  text-shadow: 0 1px 14px #060a1c;
  pointer-events: none;
}

.welcome, .welcome > * { display: grid; gap: clamp(0.5rem, 2.2vh, 1.1rem); justify-items: start }
.welcome > * > * { margin: 0 }
.welcome h1 { font-size: clamp(2.4rem, min(12.5vw, 10vh), 4.3rem); font-weight: 400; line-height: 1; letter-spacing: 0 }
.welcome h1 small { margin-left: 0.35em; color: var(--lamp); font-size: 0.36em; font-style: italic; white-space: nowrap }
.welcome p { font-size: 1.05rem; line-height: 1.5 }
.welcome button { border-radius: 2rem; text-shadow: none; pointer-events: auto }
.welcome button:not(.ghost) { min-height: 2.9rem; padding-inline: 1.4rem; font-size: 1rem }
.welcome button:not(.primary, .ghost) { border-color: var(--edge); background: var(--glass) }
.welcome .segmented { padding: 0.2rem; border: 1px solid var(--edge); border-radius: 2rem; background: var(--glass) }
.welcome .segmented button { min-height: 2.2rem; padding-inline: 1rem; border: 0; background: none; color: var(--dim); font-size: 0.92rem }
.welcome .segmented button[aria-pressed="true"] { background: var(--moonlight); color: #111937 }
.welcome .last-flight { color: var(--dim); font-size: 0.92rem }
.welcome p.last-flight { color: var(--lamp) }
.nights { --gap: 0.1rem; color: var(--dim) }
.nights button { color: inherit }
.night { margin-right: 0.6rem; font: italic 1.05rem var(--font-heading) }

/* Her envelope is in the middle of the window, so a small one has the words on either side of it. */
@media (orientation: portrait) and (max-width: 760px) {
  .welcome { top: clamp(0.5rem, 2vh, 2rem); align-content: space-between }
  .welcome header { gap: 0.4rem }
  .welcome header p { font-size: 1rem; line-height: 1.35 }
}

@media (orientation: landscape) and (max-width: 1150px) {
  .welcome { inset-inline: clamp(1.25rem, 3vw, 5rem); grid-template-columns: 1fr 1fr; column-gap: 24vh; align-items: end; width: auto }
}

.advice {
  position: fixed;
  inset: auto 16.5rem 4.6rem;
  font: italic 1.1rem/1.3 var(--font-heading);
  text-align: center;
  text-shadow: 0 1px 3px #060a1c, 0 0 14px #060a1c;
  text-wrap: balance;
  pointer-events: none;
}

.advice span { animation: fade-in 1s }

@keyframes fade-in { from { opacity: 0 } }

/* Notices come down from the top, and don't get in the way of looking around. */
.toasts { --toasts-inset: 0.5rem 0 auto 0; width: min(24rem, 100vw - 1rem); margin-inline: auto; pointer-events: none }
.toast { border: 1px solid var(--edge); border-radius: 1.4rem; background: rgb(9 14 34 / 0.85); color: var(--lamp) }
.toast button { pointer-events: auto }

/* If the browser took one finger to scroll or zoom with, it wouldn't report another's taps. */
.itinerary, .toolbar, .gauge, .controls, .toast { touch-action: none }

.toolbar { position: fixed; top: 1rem; right: 1rem; display: flex; gap: 0.4rem }

.toolbar button {
  width: 2.6rem;
  height: 2.6rem;
  padding: 0;
  border: 1px solid var(--edge);
  border-radius: 50%;
  background: var(--glass);
  color: var(--moonlight);
}

.toolbar button:hover { border-color: var(--dim) }
.toolbar button[aria-pressed="true"] { background: var(--lamp); color: #2a1600 }

.help { border: 1px solid var(--edge); background: #111937; color: var(--moonlight) }
.help h2 { font: 400 1.9rem var(--font-heading); outline: none }
.help p { color: inherit }
.help b { color: var(--lamp); font-weight: 600 }

/* Wider lines keep the way back to the basket in view. */
@media (min-width: 1200px) { .help { width: 37rem } }

.controls {
  position: fixed;
  bottom: 1rem;
  left: 50%;
  display: flex;
  gap: 0.5rem;
  translate: -50%;
}

.controls button {
  min-height: 2.9rem;
  padding-inline: 1.2rem;
  border: 1px solid var(--edge);
  border-radius: 2rem;
  background: var(--glass);
  color: var(--moonlight);
  font-size: 1rem;
  white-space: nowrap;
  user-select: none;
  -webkit-user-select: none;
}

.controls button:hover { border-color: var(--dim) }
.controls .burn { color: var(--lamp) }
.controls .cord:active { background: var(--lamp); color: #2a1600 }

@media (max-width: 760px) {
  .advice { inset: auto 0.75rem 4.75rem 9.75rem; font-size: 0.98rem; text-align: start }
  .controls button { padding-inline: 0.9rem }
  .toolbar { top: 0.75rem; right: 0.5rem; gap: 0.2rem }
  .toolbar button { width: 2.2rem; height: 2.2rem; min-height: 0 }
  .toasts { --toasts-inset: 5.5rem auto auto 0; width: calc(100vw - 5.5rem) }
}
