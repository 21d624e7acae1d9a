.name { display: flex; flex: 1 1 11rem; align-items: center; gap: 0.5rem }

/* The bars run leftward from the day of the examination, as time does. */
.track { flex: 4 1 0; border-inline-end: 2px solid var(--foreground) }
.track > div { height: 0.6rem; margin-block: 0.3rem; margin-inline-start: auto; border-radius: 1rem 0 0 1rem; background: var(--chart-1) }
.period { width: 5rem; font-variant-numeric: tabular-nums }
