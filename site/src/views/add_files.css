.zone { display: flex; flex-wrap: wrap; align-items: center; justify-content: center; gap: 0.5rem 0.75rem; padding: 0.75rem }
.zone:not(:global(.dropping)) { outline: 1px dashed var(--border); outline-offset: -1px; border-radius: var(--radius) }
p, li { overflow-wrap: anywhere }
.alert { display: flex; align-items: start; gap: 0.5rem }
.refused { display: grid; flex: 1; gap: 0.4rem; margin: 0; padding: 0; list-style: none }
.refused li { margin: 0 }
