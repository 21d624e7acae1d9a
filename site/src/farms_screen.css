.farm-cards { display: grid; grid-template-columns: repeat(auto-fill, minmax(min(18rem, 100%), 1fr)); gap: 1rem; padding: 0; list-style: none }
.farm-card { position: relative; display: grid; gap: 0.25rem; align-content: start; margin: 0 }
.farm-card:hover { border-color: var(--ring) }
h2 a { color: inherit; text-decoration: none }
h2 a::after { content: ""; position: absolute; inset: 0 }
