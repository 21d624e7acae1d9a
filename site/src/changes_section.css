.changes { display: grid; grid-template-columns: minmax(0, 1fr); gap: 1rem; padding: 0; list-style: none }
.change { display: grid; grid-template-columns: minmax(0, 1fr); gap: 0.5rem; margin: 0 }
.what { display: flex; align-items: start; gap: 0.25rem }
.what > hgroup { flex: 1; min-width: 0; overflow-wrap: anywhere }
