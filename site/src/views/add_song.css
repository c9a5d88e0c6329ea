form { display: grid; grid-template-columns: minmax(0, 2fr) minmax(0, 3fr) auto; gap: 0.5rem }
select { width: 100%; min-width: 0 }
.whole { grid-column: 1 / -1 }
