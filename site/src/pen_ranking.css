.scale { display: grid; grid-template-columns: 1fr 1fr; width: 100%; min-width: 4rem; padding-block: 0.3rem; background: linear-gradient(var(--input), var(--input)) center / 1px 100% no-repeat; print-color-adjust: exact }
.scale > div { height: 1rem }
.faint { opacity: 0.45 }
.more-bar { grid-column: 2; border-radius: 0 3px 3px 0; background: var(--new) }
.fewer-bar { justify-self: end; border-radius: 3px 0 0 3px; background: var(--primary) }
.new { color: var(--new) }
.lingering { color: var(--lingering) }
