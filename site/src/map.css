polyline { fill: none; stroke-linecap: round; stroke-linejoin: round }
.valleys { stroke: var(--map-valley, #7fe3d4); opacity: 0.13 }
.water { stroke: var(--map-water, #6f93d6) }
.village { fill: var(--map-village, #8f9bc4); opacity: 0.6 }
.light { fill: var(--lamp); opacity: 0.75 }
.leg { stroke-width: var(--map-track, 1.6px); vector-effect: non-scaling-stroke }

text { font-size: 9.5px; font-weight: 700; text-anchor: middle }
.pin circle { fill: var(--lamp) }
.pin text { fill: #2a1600 }
.pin.done circle { fill: #18203f; stroke: var(--dim) }
.pin.done text { fill: var(--moonlight) }

.dial {
  position: fixed;
  bottom: 1rem;
  left: 1rem;
  width: min(14rem, 32vh);
  border: 1px solid var(--edge);
  border-radius: 50%;
  background: rgb(9 14 34 / 0.82);
  pointer-events: none;
}

.ray { stroke-dasharray: 2 4; stroke-linecap: round; opacity: 0.85 }
.ray.current { stroke-width: 2; stroke-dasharray: none; opacity: 1 }
.ray.doubtful { opacity: 0.5 }
.north { fill: var(--dim); stroke: #0b1126; stroke-width: 4; stroke-linejoin: round; paint-order: stroke }
.her { fill: #ff8a52; stroke: #fff; stroke-width: 1.2 }

@media (max-width: 760px) {
  .dial { bottom: 4.75rem; left: 0.5rem; width: min(8.5rem, 32vh) }
}
