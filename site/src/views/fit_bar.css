.scores { display: flex; gap: clamp(0.75rem, 3vw, 2rem) }

.score { display: flex; align-items: center; gap: 0.6rem; color: var(--muted-foreground); font-size: 0.82rem; line-height: 1.2 }
.score b { display: block; color: var(--foreground); font-size: 1.2rem }

.score svg { flex: none; width: 2.5rem; height: 2.5rem; rotate: -90deg; fill: none; stroke: var(--border); stroke-width: 6 }
.filled { stroke: var(--walk); transition: stroke-dasharray 0.5s }
.score:last-child .filled { stroke: var(--run) }

.advice { flex: 1 1 12rem; padding-left: 0.7rem; border-left: 3px solid var(--steady); font-size: 0.85rem; line-height: 1.3 }
