@import "stet/look";

@palette { color: #d9482b; gray: warm; buttons: ink }

/* Lively songs share the color of running and calm ones that of walking, so a good fit is one in
   which the two tracks match. */
:root {
  --radius: 10px;
  --run: light-dark(#cf3f22, #ff8a6b);
  --walk: light-dark(#14787f, #5cc8cc);
  --steady: light-dark(#96690a, #e6b94f);
  --turn: light-dark(#6240c4, #b7a0ff);
  --paper: light-dark(#f7f2e9, #151312);
  --sheet: light-dark(#fffdf9, #211e1c);
}

html, body { background: var(--paper) }

.tone-run, .tone-lively { --hue: var(--run) }
.tone-walk, .tone-calm { --hue: var(--walk) }
.tone-steady { --hue: var(--steady) }
.tone-turn { --hue: var(--turn) }

.page {
  display: grid;
  grid-template-columns: minmax(0, 1fr);
  gap: 1.25rem;
  max-width: 88rem;
  margin-inline: auto;
  padding: 1.25rem clamp(0.75rem, 3vw, 2rem) 3rem;
}

.panel {
  padding: clamp(0.875rem, 2vw, 1.25rem);
  border: 1px solid var(--border);
  border-radius: 16px;
  background: var(--sheet);
}

.bar {
  display: flex;
  flex-wrap: wrap;
  align-items: center;
  justify-content: space-between;
  gap: 0.75rem 1.5rem;
}

h2, h3, p { margin: 0 }
h1 { font-size: clamp(1.3rem, 3vw, 1.75rem); font-weight: 800; letter-spacing: -0.03em }
h1 span { color: var(--hue) }
h2 { font-size: 1.05rem; font-weight: 700 }
h3 { font-size: 0.9rem; font-weight: 700 }

.desk {
  display: grid;
  grid-template-columns: repeat(auto-fit, minmax(min(19.5rem, 100%), 1fr));
  align-items: start;
  gap: 1.25rem;
}

.pair { display: grid; grid-template-columns: repeat(2, minmax(0, 1fr)); align-items: start; gap: 0.75rem }
.hint { color: var(--muted-foreground); font-size: 0.82rem }
input.time { width: 100%; min-width: 0; font-variant-numeric: tabular-nums }

/* The question names her songs, whose titles may have no spaces. */
dialog.confirm { overflow-wrap: anywhere }

/* Only the pocket card goes on paper. */
@media print {
  :root { color-scheme: light }
  html, body { background: none }
  .page > :not(.desk), .desk > :not(.printed) { display: none }
  .panel { padding: 0; border: 0; background: none }
}
