h2:not(:first-child) { padding-top: 1rem; border-top: 1px solid var(--border) }
h2 small { color: var(--muted-foreground); font-size: 0.82rem; font-weight: 400 }
select { width: 100%; min-width: 0 }

.rounds { display: grid; gap: 0.4rem; outline: none }
.rounds > button { justify-self: start; margin-top: 0.25rem }

.round { display: grid; grid-template-columns: repeat(3, minmax(0, 1fr)) 2.25rem; gap: 0.5rem }
.round b { color: var(--hue, inherit); font-size: 0.85rem }
