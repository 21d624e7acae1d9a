.tag-field { height: auto; font-size: 1.5rem; font-weight: 650; text-transform: uppercase }

/* This keeps its height while it's empty, so that the buttons don't move under a finger. */
.about { min-height: 2.7em; margin-block: -0.5rem; font-size: 0.9rem; line-height: 1.35 }
.about p { margin: 0 }

.feet { display: grid; grid-template-columns: minmax(0, 1fr) repeat(4, 2.9rem); gap: 0.3rem; align-items: center; outline: 0 }
abbr { color: var(--muted-foreground); font-size: 0.85rem; font-weight: 650; text-align: center; text-decoration: none }
.kind { line-height: 1.15; overflow-wrap: anywhere }
.foot { display: grid; place-items: center; height: 2.6rem; border: 1px solid var(--input); border-radius: var(--radius); background: var(--background); font-weight: 700 }
.foot:hover { background: var(--accent) }
.foot.was-there { border: 2px dashed var(--lingering); color: var(--lingering); font-size: 0.75rem }
.foot[aria-pressed="true"] { border: 0; background: var(--new); color: var(--background) }
.foot.was-there[aria-pressed="true"] { background: var(--lingering) }
