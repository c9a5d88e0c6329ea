section { outline: none }

.songs { gap: 0 }
.songs:not(:has(:global(li))) { display: none }
.songs > :global(li) { gap: 0.25rem; padding: 0.1rem 0; border-width: 0 0 1px; border-radius: 0; background: var(--sheet) }

.song { display: grid; flex: 1; grid-template-columns: minmax(0, 1fr) auto 3.4rem auto; align-items: center; gap: 0.4rem }
.title { display: block; overflow: hidden; font-size: 0.9rem; font-weight: 600; text-align: left; line-height: 1.15; overflow-wrap: anywhere; white-space: normal }
.title:hover { text-decoration: underline }
.spare .title { color: var(--muted-foreground); font-weight: 400 }

.energy {
  padding: 0.05rem 0.5rem;
  border-radius: 1rem;
  background: color-mix(in srgb, var(--hue) 14%, var(--sheet));
  color: color-mix(in srgb, var(--hue) 80%, var(--foreground));
  font-size: 0.75rem;
  font-weight: 600;
}

.starts { color: var(--muted-foreground); font-size: 0.78rem; font-variant-numeric: tabular-nums; text-align: right; white-space: nowrap }
.missed, .no-file { grid-column: 1 / -1; margin: -0.4rem 0 0.2rem }
