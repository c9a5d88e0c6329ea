.about { flex: 1 1 16rem }
.mix-size { font-size: 0.9rem; font-weight: 600; font-variant-numeric: tabular-nums }

.saving { display: flex; align-items: center; gap: 0.75rem; font-variant-numeric: tabular-nums }
.saving progress { flex: 1; min-width: 0 }
.saving span { min-width: 5.75rem; text-align: right; white-space: nowrap }
