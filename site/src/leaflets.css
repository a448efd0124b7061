.leaflet { width: 56rem; max-width: calc(100vw - 1rem); background: var(--paper); color: var(--ink) }
.heading { display: flex; justify-content: space-between; align-items: center }
.heading h2 { margin: 0; font-size: 1.7rem; letter-spacing: 0 }
