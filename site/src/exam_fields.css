.tag-field { height: auto; font-size: 1.5rem; font-weight: 650; text-transform: uppercase }

/* This has one height whatever it says, so that the buttons don't move under a finger. What's said
   about her scrolls if it's too long, and "Same cow" stays in view. */
.which-cow { display: flex; flex-direction: column; gap: 0.4rem; height: 9.2rem; margin-bottom: -0.5rem }
.about { display: flex; flex-direction: column; gap: 0.2rem; min-height: 0; font-size: 0.9rem; line-height: 1.35 }
.about p { margin: 0 }
.about p:not(.same-cow) { overflow-y: auto; overflow-wrap: anywhere }

.feet { position: relative; display: grid; grid-template-columns: minmax(0, 1fr) repeat(4, 2.9rem); gap: 0.3rem; align-items: center; outline: 0 }
abbr { color: var(--muted-foreground); font-size: 0.85rem; font-weight: 650; text-align: center; text-decoration: none }
.kind { line-height: 1.15; overflow-wrap: anywhere }
.foot, .lift { display: grid; place-items: center; height: 2.6rem; border: 1px solid var(--input); border-radius: var(--radius); background: var(--background); font-weight: 700 }
.foot:hover, .lift:hover:enabled { background: var(--accent) }
.foot.was-there { border: 2px dashed var(--lingering); color: var(--lingering); font-size: 0.75rem }
.foot[aria-pressed="true"] { border: 0; background: var(--new); color: var(--background) }
.foot.was-there[aria-pressed="true"] { background: var(--lingering) }

.lifting { display: grid; grid-column: 1 / -1; grid-template-columns: subgrid; align-items: center; padding-bottom: 0.4rem; border-bottom: 1px solid var(--border); outline: 0; scroll-margin-top: 10rem }
.hinds-only { justify-self: start; height: 2.6rem }
.lift[aria-pressed="true"]:enabled { border: 0; background: var(--muted-foreground); color: var(--background) }
.lift:disabled { opacity: 0.35 }
