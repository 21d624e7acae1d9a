figure { margin-inline: 0; print-color-adjust: exact }
.trend { display: flex; margin: 0; padding: 0; overflow-x: auto; list-style: none }
.trend > li { position: relative; flex: 1 0 3.6rem; max-width: 11rem; margin: 0 }
.pair { display: flex; align-items: end; justify-content: center; gap: 3px; height: 11rem; padding: 1.5rem 6% 0; border-bottom: 1px solid var(--input) }
.pair > div { position: relative; flex: 1; max-width: 2.6rem; border-radius: 3px 3px 0 0 }
.pair b { position: absolute; bottom: 100%; left: 50%; translate: -50%; font-size: 0.8rem }
.here, .here-key::before { background: var(--new) }
.here b { color: var(--new) }
.elsewhere, .elsewhere-key::before { background: color-mix(in oklab, var(--muted-foreground) 35%, transparent) }
.elsewhere b { color: var(--muted-foreground); font-weight: 400 }
.day { display: grid; padding-top: 0.35rem; font-size: 0.85rem; text-align: center }
.day small { color: var(--muted-foreground) }
figcaption { display: flex; gap: 1.25rem; margin-top: 0.75rem }
.key::before { content: ""; display: inline-block; width: 0.75rem; height: 0.75rem; margin-inline-end: 0.4rem; border-radius: 2px }
