.hot-spots { display: grid; grid-template-columns: repeat(auto-fill, minmax(min(17rem, 100%), 1fr)); gap: 1rem; padding: 0; list-style: none }
.hot-spot { position: relative; display: grid; gap: 0.2rem; align-content: start; margin: 0; border-color: color-mix(in oklab, var(--new) 30%, var(--border)); background: color-mix(in oklab, var(--new) 4%, var(--card)) }
.hot-spot > * { margin: 0 }
.problem { display: flex; align-items: center; gap: 0.4rem; color: var(--new); font-weight: 600 }
h2 { font: 700 1.45rem / 1.2 var(--font-heading) }
.figures b { display: block; color: var(--new); font-size: 1.6rem }
.muted { font-size: 0.9rem }
