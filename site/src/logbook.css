.desk {
  position: fixed;
  inset: 0;
  padding: clamp(0.5rem, 4vw, 3rem) clamp(0.5rem, 3vw, 3rem);
  overflow-y: auto;
  background: rgb(5 8 24 / 0.45);
  animation: lay-down 1.4s both;
}

@keyframes lay-down { from, 35% { opacity: 0 } }

article {
  --ink: #2b2a45;
  --faint-ink: #6b6250;
  --background: #f3ead6;
  --border: #d5c7a6;
  display: grid;
  grid-template-columns: minmax(0, 1fr);
  gap: 2rem;
  max-width: 64rem;
  margin-inline: auto;
  padding: clamp(1rem, 4vw, 3rem);
  border-radius: 0.4rem;
  background: var(--background);
  box-shadow: 0 0 5rem rgb(150 110 50 / 0.28) inset, 0 1rem 4rem #000a;
  color: var(--ink);
  font-family: var(--font-heading);
  font-size: 1.02rem;
}

header { display: grid; gap: 1.2rem; justify-items: center; text-align: center }
h1 { font-size: clamp(1.9rem, 5vw, 3rem); font-style: italic; font-weight: 400; letter-spacing: 0; outline: none }
.turning { margin: -0.6rem 0 0 }

dl {
  display: flex;
  flex-wrap: wrap;
  gap: 0.6rem clamp(1.1rem, 4vw, 3rem);
  justify-content: center;
  width: 100%;
  padding-block: 0.8rem;
  border-block: 3px double var(--border);
}

dt { color: var(--faint-ink); font-size: 0.75rem; letter-spacing: 0.14em; text-transform: uppercase }
dd { margin: 0; font-size: clamp(1.05rem, 3.5vw, 1.35rem) }

.entries {
  display: flex;
  flex-wrap: wrap;
  gap: 1.8rem;
  justify-content: center;
  margin: 0;
  padding: 0;
  list-style: none;
}

.entries li { flex: 1 1 16rem; max-width: 22rem; margin: 0 }

@media (min-width: 1000px) {
  .entries li { flex: 0 1 calc((100% - 3.7rem) / 3) }
}

/* The sketches are pasted in by hand, so none is quite straight. */
canvas {
  display: block;
  width: 100%;
  height: auto;
  margin-bottom: 0.8rem;
  border: 6px solid #fffaf0;
  background: #101838;
  box-shadow: 0 2px 8px rgb(60 40 10 / 0.35);
  rotate: -1deg;
}

li:nth-child(2n) canvas { rotate: 0.9deg }
li:nth-child(3n) canvas { rotate: -0.3deg }

h3 { margin: 0; display: flex; gap: 0.5rem; align-items: center; font-size: 1.2rem }

.letter {
  display: grid;
  place-items: center;
  width: 1.3rem;
  height: 1.3rem;
  border-radius: 50%;
  background: var(--ink);
  color: var(--lamp);
  font: 700 0.75rem/1 var(--font-sans);
}

li p { margin: 0.15rem 0 0; font-style: italic; line-height: 1.35 }
li .dateline { color: var(--faint-ink); font-size: 0.9rem; font-style: normal }
.missed, .turning { color: var(--faint-ink); font-style: italic; text-align: center }

.plates {
  display: grid;
  grid-template-columns: repeat(auto-fit, minmax(min(19rem, 100%), 1fr));
  gap: 1.8rem;
  padding-top: 2rem;
  border-top: 3px double var(--border);
}

footer { display: flex; flex-wrap: wrap; gap: 0.6rem; justify-content: center; font-family: var(--font-sans) }
footer :global(button) { min-height: 2.8rem; padding-inline: 1.3rem; border-radius: 2rem }
footer .primary { background: var(--ink); color: #fff3dc }
