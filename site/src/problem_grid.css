.square { display: block; color: inherit; text-decoration: none; min-width: 5.2rem; padding: 0.45rem 0.5rem; border-radius: 4px; background: color-mix(in oklab, var(--new) var(--shade, 0%), transparent); font-variant-numeric: tabular-nums; print-color-adjust: exact }
.square b { font-weight: 500 }
.square small { display: inline; color: inherit; opacity: 0.75 }
.stands-out { box-shadow: inset 0 0 0 2px var(--new) }
.stands-out b { font-weight: 750 }
a.square:hover { box-shadow: inset 0 0 0 2px var(--foreground) }
