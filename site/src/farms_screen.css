.farm-cards { display: grid; grid-template-columns: repeat(auto-fill, minmax(min(18rem, 100%), 1fr)); gap: 1rem; padding: 0; list-style: none }
.farm-card { position: relative; display: grid; gap: 0.25rem; align-content: start; margin: 0 }
