.welcome { display: grid; grid-template-columns: 1fr 1fr; align-items: center; min-height: 100dvh; padding: 0 }
.pitch { display: grid; align-content: center; gap: 1rem; height: 100%; padding: clamp(1.5rem, 6vw, 5rem); background: #24402c; color: #f3efe2; font-size: 1.2rem }
.pitch :global(.hoof-print) { width: 3.5rem; height: 3.5rem; color: #e9b35f }
.name { font: 700 clamp(1.9rem, 4vw, 3rem) / 1.1 var(--font-heading) }
.pitch > p { margin: 0 }
ol { display: grid; gap: 0.5rem; margin: 0.5rem 0 0; padding-inline-start: 1.3rem; font-size: 1rem }
li::marker { color: #e9b35f; font-weight: 700 }

@media (max-width: 48rem) {
  .welcome { grid-template-columns: 1fr; gap: 1.5rem; align-content: start; padding-bottom: 2rem }
  ol { display: none }
}
