section { outline: none }

.pocket {
  overflow: hidden;
  border: 1px solid var(--turn);
  border-radius: 12px;
  font-size: 0.82rem;
  font-variant-numeric: tabular-nums;
  overflow-wrap: anywhere;
}

.pocket header { padding: 1rem; background: var(--turn); color: var(--sheet) }
.pocket h3 { margin: 0.1rem 0 0.3rem; color: inherit; font-size: 1.6rem; line-height: 1.1 }
.pocket ol { margin: 0; padding: 0.5rem 0; list-style: none }

.pocket li {
  display: grid;
  grid-template-columns: 2.7rem 2.7rem minmax(0, 1fr) auto;
  align-items: baseline;
  gap: 0.5rem;
  margin: 0;
  padding: 0.4rem 0.8rem 0.4rem 0.5rem;
}
.pocket b { color: var(--hue, inherit) }
.pocket small { color: var(--muted-foreground); font-size: 0.75rem }
.when { text-align: right; white-space: nowrap }
.what { grid-column: 3 }
.turning { background: color-mix(in srgb, var(--turn) 13%, transparent) }

@media print {
  .bar, .hint { display: none }
  .pocket { width: 9cm; border: 1px dashed }
  .pocket header { border-bottom: 1px solid; background: none; color: inherit }
  .pocket li { padding-block: 0.1rem }
}
