.clips {
  display: flex;
  flex-wrap: nowrap;
  gap: 0;
  height: 6rem;
  margin: 0;
  padding: 0;
  border-radius: 8px;
  background: repeating-linear-gradient(135deg, var(--paper) 0 6px, transparent 6px 12px);
  list-style: none;
}
.clips > :global(li) { position: relative; flex: none; gap: 0; margin: 0; padding: 0; border: 0; background: none }

.clip { position: relative; height: 6rem }

.face {
  display: grid;
  grid-template: auto 1fr 2.2rem / minmax(0, 1fr);
  gap: 0;
  width: 100%;
  height: 100%;
  padding: 0.4rem 0 0.2rem;
  overflow: hidden;
  border-radius: 8px;
  background: color-mix(in srgb, var(--hue) 17%, var(--sheet));
  box-shadow: inset 0 0 0 1px var(--sheet);
  font: inherit;
  text-align: left;
  white-space: normal;
}
.face b, .face small { align-self: start; padding-inline: min(0.45rem, 8%); overflow: hidden; text-overflow: ellipsis }
.face b { max-height: 2.4em; font-size: 0.72rem; font-weight: 600 }
.face small { color: var(--muted-foreground); font-size: 0.7rem }
.face.open { box-shadow: inset 0 0 0 2px var(--hue) }

/* The list's own handle is for the keys, so it shows only while it has the focus. */
.clips > :global(li > button) { position: absolute; z-index: 2; top: 0; left: 0; opacity: 0; background: var(--sheet); pointer-events: none }
.clips > :global(li > button:focus-visible) { opacity: 1 }

.fade-handle { position: absolute; z-index: 1; inset: 0 -0.3rem 0 auto; width: 1.1rem; border-radius: 6px; cursor: ew-resize; touch-action: none }

.fade-handle::after {
  content: "";
  position: absolute;
  inset: 2.3rem 0.45rem 2.6rem auto;
  width: 4px;
  border-radius: 2px;
  background: var(--hue);
  transition: inset 0.15s;
}
.fade-handle:hover::after, .fade-handle:focus::after { inset-block: 0.4rem }
