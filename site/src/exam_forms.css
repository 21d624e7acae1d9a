.save { width: 100%; height: 2.9rem; font-size: 1.05rem }

/* On a phone it stays above the nav, so a sound cow takes a tag and one tap. */
@media (max-width: 48rem) {
  .save { position: sticky; bottom: 4rem; box-shadow: 0 0 0 0.6rem var(--card) }
}
