.at-the-chute { display: grid; grid-template-columns: 24rem minmax(0, 1fr); gap: 1.5rem; align-items: start }
.so-far > * { margin-block: 0 }
.stats { grid-template-columns: repeat(4, auto); gap: 1rem }
.stats dt { white-space: nowrap }

@media (max-width: 68rem) {
  .at-the-chute { grid-template-columns: minmax(0, 1fr) }
}
