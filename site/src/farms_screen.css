.farm-cards { display: grid; grid-template-columns: repeat(auto-fill, minmax(min(18rem, 100%), 1fr)); gap: 1rem; padding: 0; list-style: none }
.farm-card { position: relative; display: grid; gap: 0.25rem; align-content: start; margin: 0 }
.farm-card > * { margin: 0; overflow-wrap: anywhere }
h2 { font: 700 1.35rem / 1.2 var(--font-heading) }
.farm-card > .facts { display: grid; gap: 0.3rem; margin-top: 0.6rem; padding: 0; list-style: none }
.facts li { display: flex; align-items: center; gap: 0.5rem; margin: 0 }
.facts :global(svg) { flex: none; color: var(--primary-text) }
