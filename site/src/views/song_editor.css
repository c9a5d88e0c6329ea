section { display: grid; gap: 0.9rem; padding: 1rem; border-radius: 12px; outline: none; background: var(--paper) }

.fields { display: flex; flex-wrap: wrap; align-items: end; gap: 0.75rem }
.fields label { flex: 1 1 6.5rem; min-width: 0 }
.fields .title { flex: 3 1 14rem }
.fields input, .fields select { width: 100%; min-width: 0 }

.fades { --primary: var(--hue); width: 100%; accent-color: var(--hue) }
