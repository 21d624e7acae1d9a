@import "stet/look";

/* The build works out the page's colors from this one. `stet doc PAGE-PARTS.look` has the other settings, and the classes. */
@palette { color: #35683f; gray: warm }

:root {
  --font-size: 15px;
  --font-heading: "Iowan Old Style", "Palatino Linotype", Charter, Georgia, serif;

  /* New and lingering cases have these two colors everywhere. */
  --new: light-dark(#c2410c, #fb8a55);
  --lingering: light-dark(#4a6b92, #93b4dd);
}

.hoof-print { flex: none; width: 1.4rem; height: 1.4rem; color: var(--primary-text) }
.empty .hoof-print { width: 2.5rem; height: 2.5rem; opacity: 0.5 }
.brand { font-family: var(--font-heading) }
.account { justify-content: space-between; flex-wrap: nowrap }
.account > a { display: flex; align-items: center; gap: 0.5rem; min-width: 0; color: inherit; text-decoration: none }
.account .wide-only { overflow: hidden; text-overflow: ellipsis; white-space: nowrap }
.breadcrumbs { display: flex; align-items: center; gap: 0.25rem; color: var(--muted-foreground); font-size: 0.9rem }
.breadcrumbs a { color: inherit }
.breadcrumbs + header { margin-top: 0.25rem }
.farm-name { color: var(--foreground); font-weight: 600 }

.badge.is-new { background: color-mix(in oklab, var(--new) 12%, transparent); color: var(--new) }
.badge.is-lingering { background: color-mix(in oklab, var(--lingering) 12%, transparent); color: var(--lingering) }
.case { padding-block: 0.15rem }
.case small { white-space: nowrap }
.not-lifted { margin: 0; color: var(--muted-foreground) }
.note { margin: 0; color: var(--muted-foreground); font-style: italic; overflow-wrap: anywhere }

/* A cow's tag looks like the one in her ear. */
.tag { display: inline-block; padding: 0.05rem 0.45rem; border-radius: 0.55rem 0.55rem 0.2rem 0.2rem; background: #f7dd72; color: #2b2410; font-weight: 650; font-variant-numeric: tabular-nums; text-decoration: none }
a.tag:hover { background: #f2cc3c }

/* This link covers the card that it's in. */
.card-link { color: inherit; text-decoration: none }
.card-link::after { content: ""; position: absolute; inset: 0 }
.card:has(.card-link:hover) { border-color: var(--foreground) }

.steps { display: grid; gap: 0.4rem; text-align: start }
.row-link { color: var(--primary-text); font-weight: 600 }
.uploads li[data-stage="failed"] { display: grid; justify-items: start; gap: 0.4rem }
.bar-cell { width: 22% }
.pen-ranking td:first-child { white-space: normal }
.against-expected .stats { grid-template-columns: repeat(3, 1fr) }
.problem-grid :is(th, td) { padding-inline: 0.25rem }
.problem-grid tr > :first-child { padding-inline: 0 0.75rem }
.problem-grid th { line-height: 1.2; white-space: normal }
.period-select { width: auto }
.problem-buttons { display: flex; flex-wrap: wrap; gap: 0.4rem }
.problem-buttons > button { border-radius: 2rem }
.problem-buttons > [aria-pressed="true"] { border-color: var(--primary); background: var(--primary); color: var(--primary-foreground) }

/* Any narrower, and its rows are cards. */
@container data-table (width > 48rem) {
  .pen-ranking :is(th, td):not(:first-child) { padding-inline: 0.75rem 0 }
}

/* A refusal about the feet goes above them, where it's in view on a phone and moves no button. */
.feet > .field-error { position: absolute; inset: auto 0 100%; margin: 0; padding-block: 0.2rem; background: var(--card) }

.draft > button + button { margin-inline-start: 0.5rem }
footer > .aside { margin-inline-end: auto }

fieldset.bare { display: grid; gap: 0.35rem; min-width: 0; margin: 0; padding: 0; border: 0 }
.short-form { max-width: 28rem }

/* A few fields in a line. The button is pushed down by a label's height, to sit beside the inputs. */
.inline-form { display: flex; flex-flow: row wrap; align-items: start; gap: 0.75rem; max-width: 48rem }
.inline-form > :is(div, label) { flex: 1 1 12rem }
.inline-form > button { margin-top: 1.7rem }
.inline-form > .form-error { flex-basis: 100% }

.sign-in { width: 100%; max-width: 24rem; margin-inline: auto }
.signed-out { visibility: hidden }
.sign-in-again { width: 26rem; border: 0; background: none; box-shadow: none }
.sign-in-again[open] { display: grid; gap: 1rem }
.sign-in-again > .row { order: -1 }
.sign-in-again::backdrop { background: var(--background) }
fieldset[name=code] { display: contents }

/* On a phone the chute needs the height, or Save would cover its last row of feet. */
@media (max-width: 48rem) {
  main:has(.at-the-chute) { padding-top: 0.5rem }
  main:has(.at-the-chute) > header { margin-block: 0 }
  main:has(.at-the-chute) h1 { font-size: 1.35rem }
  main:has(.at-the-chute) .farm-name { min-width: 0; overflow: hidden; text-overflow: ellipsis; white-space: nowrap }
  main > .at-the-chute { margin-top: 0.5rem }
  .at-the-chute > .card { padding-top: 0.75rem }
  .at-the-chute .which-cow { height: 7.6rem }
  .at-the-chute .which-cow label { display: flex; flex-direction: row; align-items: center; gap: 0.75rem; white-space: nowrap }
}

/* A toast would cover the nav, or the button that saves the next cow. */
@media (max-width: 48rem) {
  .toasts { --toasts-inset: 0.25rem 1rem auto auto }
}
