@import "stet/look";

@palette { color: #ffb254; gray: cool }

:root {
  --font-heading: "Iowan Old Style", "Palatino Linotype", Palatino, Georgia, "Liberation Serif", serif;
  --glass: rgb(9 14 34 / 0.66);
  --edge: rgb(170 190 255 / 0.18);
  --moonlight: #e9eeff;
  --dim: #aab6dc;
  --lamp: #ffc876;
  background: #0a1029;
}

main { color: var(--moonlight) }

.scene {
  position: fixed;
  inset: 0;
  z-index: -2;
  width: 100%;
  height: 100%;
  max-width: none;
  cursor: grab;
  touch-action: none;
}

.scene:active { cursor: grabbing }

/* This darkens the edges of the view, where the words are. */
main::before {
  content: "";
  position: fixed;
  inset: 0;
  z-index: -1;
  background: radial-gradient(120% 105% at 50% 30%, transparent 45%, rgb(4 7 22 / 0.72));
  pointer-events: none;
}

.welcome {
  position: fixed;
  left: clamp(1.25rem, 5vw, 5rem);
  bottom: clamp(1.25rem, 9vh, 6rem);
  display: grid;
  gap: 1rem;
  justify-items: start;
  width: min(27rem, 100vw - 2.5rem);
  text-shadow: 0 1px 14px #060a1c;
  pointer-events: none;
}

.welcome button { pointer-events: auto }

.welcome h1 { font-size: clamp(2.6rem, 6.5vw, 4.6rem); font-weight: 400; line-height: 1; letter-spacing: 0 }
.welcome h1 small { display: block; margin-top: 0.3em; font-size: 0.42em; font-style: italic; color: var(--lamp) }
.welcome p { font-size: 1.05rem; line-height: 1.5 }
.welcome button { min-height: 2.9rem; padding-inline: 1.4rem; border-radius: 2rem; font-size: 1rem; text-shadow: none }

.controls {
  position: fixed;
  bottom: 1rem;
  left: 50%;
  display: flex;
  gap: 0.5rem;
  translate: -50%;
}

.controls button {
  min-height: 2.9rem;
  padding-inline: 1.2rem;
  border: 1px solid var(--edge);
  border-radius: 2rem;
  background: var(--glass);
  color: var(--moonlight);
  font-size: 1rem;
  white-space: nowrap;
  touch-action: none;
  user-select: none;
  -webkit-user-select: none;
}

.controls button:hover { border-color: var(--dim) }
.controls .burn { color: var(--lamp) }
.controls .cord:active { background: var(--lamp); color: #2a1600 }
