.timeline { position: relative; margin-inline: 0; padding-bottom: 0.5rem; print-color-adjust: exact }
.axis { display: flex; justify-content: space-between; height: 1.5rem; color: var(--muted-foreground); font-size: 0.85rem }

/* The hatching shows through wherever her pen isn't known. */
.stays { position: relative; height: 2.75rem; overflow: hidden; border-radius: var(--radius); background: repeating-linear-gradient(135deg, var(--border) 0 2px, transparent 2px 8px) }
.stay { position: absolute; inset-block: 0; display: flex; align-items: center; border-inline-start: 2px solid var(--background); font-size: 0.85rem; font-weight: 600 }
.stay span { margin-inline: 0.4rem; overflow: hidden; text-overflow: ellipsis; white-space: nowrap }
.tint-1 { background: var(--tint-1); color: var(--ink-1) }
.tint-2 { background: var(--tint-2); color: var(--ink-2) }
.tint-3 { background: var(--tint-3); color: var(--ink-3) }
.tint-4 { background: var(--tint-4); color: var(--ink-4) }
.tint-5 { background: var(--tint-5); color: var(--ink-5) }
.tint-6 { background: var(--tint-6); color: var(--ink-6) }

/* A lane has a line from the examination back to the look-back date, and a pointer up to the pen. */
.lane { height: 2.3rem; color: var(--muted-foreground) }
.is-new { color: var(--new) }
.is-lingering { color: var(--lingering) }
.reach { position: absolute; height: 2rem; border-bottom: 2px solid }
.reach::after { content: ""; position: absolute; right: -5px; bottom: -6px; width: 10px; height: 10px; border-radius: 50%; background: currentColor }
.reach span { position: absolute; z-index: 1; background: var(--background); bottom: 0.2rem; left: 0.4rem; font-size: 0.85rem; font-weight: 600; white-space: nowrap }
.late span { right: 0.4rem; left: auto }
.pointer { position: absolute; top: 4.25rem; height: calc(var(--lane) * 2.3rem + 2rem); border-inline-start: 2px dotted }
.pointer::before { content: ""; position: absolute; top: -8px; left: -7px; border: 6px solid transparent; border-top: 0; border-bottom: 9px solid }
