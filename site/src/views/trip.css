.trip { padding: 0; overflow: hidden }
.scene { position: relative; height: 12.5rem }

.trail { position: absolute; width: 100%; height: 100% }
.trail path { fill: none; stroke: var(--hue); stroke-width: 3; stroke-linejoin: round; vector-effect: non-scaling-stroke }
.trail .tone-run { stroke-width: 7 }
.trail .verge { stroke: var(--sheet); stroke-width: 15 }

.caption { position: absolute; top: 0.8rem; font-size: 0.82rem; line-height: 1.25 }
.caption b { display: block; font-size: 1.3rem; letter-spacing: -0.02em }
.total { left: clamp(0.875rem, 2vw, 1.25rem) }
.turn { right: clamp(0.875rem, 2vw, 1.25rem); text-align: right }
.turn b { color: var(--turn) }

.landmark { position: absolute; translate: -80% -100% }
.landmark + .landmark { translate: -50% -100% }

.dot {
  position: absolute;
  width: 1.4rem;
  height: 1.4rem;
  translate: -50% -50%;
  border: 3px solid white;
  border-radius: 50%;
  background: var(--hue);
  box-shadow: 0 0 0 5px color-mix(in srgb, var(--hue) 35%, transparent);
}

.player { display: flex; flex-wrap: wrap; align-items: center; gap: 0.5rem 1rem; padding: 0.6rem clamp(0.875rem, 2vw, 1.25rem) }
.player button { width: 6.75rem }
.player input { flex: 9 1 8rem; width: auto; min-width: 0 }

.now { display: grid; flex: 1 1 23rem; grid-template-columns: 3.2rem 9rem minmax(0, 1fr); font-variant-numeric: tabular-nums }
.now b { color: var(--hue, inherit) }
.now span { overflow: hidden; text-overflow: ellipsis; white-space: nowrap }
.now :global(svg) { margin-right: 0.4rem }
