.wave { position: relative; display: block; width: 100%; height: 100% }
.wave > svg { display: block; width: 100%; height: 100%; stroke: var(--hue) }

.kept {
  position: absolute;
  inset-block: 0;
  display: grid;
  place-content: center;
  overflow: hidden;
  border: 1.5px solid var(--foreground);
  border-radius: 5px;
  background: color-mix(in srgb, var(--hue) 22%, transparent);
}
.kept :global(svg) { width: 1.15rem; height: 1.15rem; padding: 0.18rem; border-radius: 5px; background: var(--sheet); color: var(--foreground) }
