.bars { display: grid; gap: 2px; width: 100%; padding-block: 0.3rem; border-inline-start: 1px solid var(--input); print-color-adjust: exact }
.bars > div { border-radius: 0 3px 3px 0 }
.faint { opacity: 0.45 }
.new-bar { height: 1rem; background: var(--new) }
.lingering-bar { height: 0.4rem; background: var(--lingering) }
.new { color: var(--new) }
.lingering { color: var(--lingering) }
