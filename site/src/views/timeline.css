.scroller { overflow-x: auto }

/* The songs measure their widths against this container. */
.tracks {
  container-type: inline-size;
  position: relative;
  width: calc(max(100%, 56rem) * var(--zoom));
  padding-bottom: 1.9rem;
  overflow: clip;
  font-size: 0.78rem;
  line-height: 1.2;
  font-variant-numeric: tabular-nums;
  user-select: none;
}

.ruler { position: relative; height: 1.6rem; color: var(--muted-foreground) }
.ruler span { position: absolute; inset-block: 0; padding-left: 0.3rem; border-left: 1px solid var(--border) }

/* This is as wide as the room that a time has to spare before the timeline ends. With none, it's left out. */
.room { container-type: inline-size; position: absolute; inset-block: 0.2rem; right: calc(var(--characters) * 1ch + 0.3rem + 1px) }

@container (max-width: 0px) {
  .room span { display: none }
}

.legs { display: flex; height: 3.2rem; margin: 0; padding: 0; list-style: none }

.leg {
  display: grid;
  flex: none;
  align-content: center;
  min-width: 0;
  margin: 0;
  overflow: hidden;
  border-radius: 8px;
  background: var(--hue);
  box-shadow: inset 0 0 0 1px var(--sheet);
  color: var(--sheet);
  text-align: center;
  white-space: nowrap;
}
.leg small { display: block; line-height: 1; color: inherit; font-size: 0.7rem; font-weight: 700 }

.cues { position: relative; height: 2rem }

.cue {
  position: absolute;
  z-index: 1;
  top: 50%;
  display: grid;
  place-items: center;
  width: 1.3rem;
  height: 1.3rem;
  translate: -50% -50%;
  border: 1px dashed var(--muted-foreground);
  border-radius: 50%;
  color: var(--muted-foreground);
}
.cue :global(svg) { width: 0.75rem; height: 0.75rem }
.cued { border: 0; background: var(--foreground); color: var(--sheet) }
.cued::before, .cued::after { content: ""; position: absolute; width: 2px; height: 0.45rem; background: inherit }
.cued::before { bottom: 100% }
.cued::after { top: 100% }

.after-home {
  position: absolute;
  inset: 1.6rem 0 0 auto;
  padding: 1rem 0.4rem;
  background: color-mix(in srgb, var(--sheet) 65%, transparent);
  font-size: 1rem;
  pointer-events: none;
}

.turn-line { position: absolute; inset-block: 1.4rem 1.4rem; margin-left: -1px; border-left: 2px dashed var(--turn); pointer-events: none }

.turn-line span {
  position: absolute;
  top: 100%;
  padding: 0.2rem 0.6rem;
  translate: -50%;
  border-radius: 1rem;
  background: var(--turn);
  color: var(--sheet);
  font-weight: 700;
  white-space: nowrap;
}

.legend { display: flex; align-items: center; gap: 0.9rem }
.legend span::before { content: ""; display: inline-block; width: 0.6rem; height: 0.6rem; margin-right: 0.3rem; border-radius: 3px; background: var(--hue) }

.playhead { position: absolute; z-index: 2; inset-block: 1.3rem 1.7rem; width: 2px; margin-left: -1px; background: var(--foreground); box-shadow: 0 0 0 1px var(--sheet); pointer-events: none }
