.wave { position: relative; display: block; width: 100%; height: 100% }
.wave > svg { display: block; width: 100%; height: 100%; stroke: var(--hue); stroke-width: 2.8 }

.kept {
  position: absolute;
  inset-block: 0;
  display: grid;
  place-content: center;
  overflow: hidden;
  border: 1.5px solid var(--foreground);
  border-radius: 5px;
  background: color-mix(in srgb, var(--sheet) 65%, transparent);
}
.kept :global(svg) { width: 0.85rem; height: 0.85rem; color: var(--foreground) }
