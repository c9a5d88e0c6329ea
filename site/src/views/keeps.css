/* The margins are as wide as the thumbs of the slider below, so that the two line up. */
.whole-song {
  position: relative;
  height: 4rem;
  margin-inline: 16px;
  outline: none;
  background: color-mix(in srgb, var(--hue) 14%, var(--sheet));
  cursor: text;
  touch-action: pan-y;
  user-select: none;
}

.trimmed { position: absolute; inset-block: 0; background: color-mix(in srgb, var(--paper) 78%, transparent) }
.row { outline: none }

form { display: grid; grid-template-columns: 4.2rem auto 4.2rem auto; align-items: center; gap: 0.5rem }
form p { grid-column: 1 / -1; font-size: 0.82rem }
