.clips {
  display: flex;
  flex-wrap: nowrap;
  gap: 0;
  height: 6rem;
  margin: 0;
  padding: 0;
  border-radius: 8px;
  background: repeating-linear-gradient(135deg, var(--paper) 0 6px, transparent 6px 12px);
  list-style: none;
}
.clips > :global(li) { position: relative; flex: none; gap: 0; margin: 0; padding: 0; border: 0; background: none }

.clip { position: relative; height: 6rem }

.face {
  display: grid;
  grid-template: auto 1fr 2.2rem / minmax(0, 1fr);
  gap: 0;
  width: 100%;
  height: 100%;
  padding: 0.4rem 0 0.2rem;
  overflow: hidden;
  border-radius: 8px;
  background: color-mix(in srgb, var(--hue) 17%, var(--sheet));
  box-shadow: inset 0 0 0 1px var(--sheet);
  font: inherit;
  text-align: left;
  white-space: normal;
}
.face b, .face small { align-self: start; padding-inline: min(0.45rem, 8%); overflow: hidden; text-overflow: ellipsis }
.face b { max-height: 2.4em; font-size: 0.72rem; font-weight: 600 }
.face small { color: var(--muted-foreground); font-size: 0.7rem }
