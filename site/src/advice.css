.advice { display: grid; gap: 0.15rem; margin: 1.25rem 0 0; padding: 0.25rem 1rem; border-inline-start: 3px solid var(--chart-1); color: inherit; white-space: pre-line; overflow-wrap: anywhere }
