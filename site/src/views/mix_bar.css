.about { flex: 1 1 16rem }
.mix-size { font-size: 0.9rem; font-weight: 600; font-variant-numeric: tabular-nums }

.saving { display: flex; align-items: center; gap: 0.75rem; font-variant-numeric: tabular-nums }
.saving progress { flex: 1; min-width: 0 }
.saving span { min-width: 5.75rem; text-align: right; white-space: nowrap }

.calls { display: flex; flex-wrap: wrap; align-items: center; gap: 0.4rem }
.calls button { color: var(--hue, inherit) }
.calls .hint { margin-right: 0.2rem }

@media (max-width: 30rem) {
  .calls .hint { width: 100% }
}
