/* A sale's list of lots. Trainees use it one-handed at the ringside, so its controls are large. */
.ear-tag {
  flex: none; display: grid; place-items: end center; width: 3rem; height: 3rem; padding-bottom: 0.3rem;
  background: radial-gradient(circle at 50% 17%, var(--tag-ink) 2px, var(--tag) 2.5px);
  clip-path: polygon(38% 0, 62% 0, 68% 24%, 100% 40%, 100% 100%, 0 100%, 0 40%, 32% 24%);
  border-radius: 0.45rem; color: var(--tag-ink); font-size: 1.1rem; font-weight: 700; line-height: 1.2;
}
header > .ear-tag { margin-inline-end: 0.5rem }

.lots > li { display: grid; grid-template-columns: 1fr 7.5rem clamp(24rem, 46vw, 29rem); align-items: center; gap: 0.5rem 1rem; padding-block: 0.7rem }
.lot-title { display: flex; align-items: center; gap: 0.9rem }
.lot-name { display: grid; overflow-wrap: anywhere }
.lot-name small { color: var(--muted-foreground) }
.lot-link { color: inherit; text-decoration: none }
.lot-link:hover strong { text-decoration: underline }

.lot-action { display: flex; justify-content: space-between; align-items: center; gap: 0.75rem }
.lot-action button { min-height: 2.6rem }
.estimate-count { white-space: nowrap }
.outcome { display: grid; grid-template-columns: 1fr 1fr 8.25rem; align-items: start }
.outcome .mark { place-self: center end }
.figure { display: grid; margin: 0; font-variant-numeric: tabular-nums; line-height: 1.35 }
.figure strong { font-size: 1.1rem }
.figure small { color: var(--muted-foreground); font-weight: normal; white-space: nowrap }
.figure strong small { display: inline }  /* The look gives a list's small text a line of its own. */
.figure .recount, .figure.pen > small { white-space: normal }
:is(.estimate-count, .stage) + .figure { min-width: 6rem; text-align: end }
.scale-cell small { display: block; color: var(--muted-foreground) }

.weight-form { flex: 1; display: flex; flex-flow: row wrap; justify-content: end; align-items: center; gap: 0.5rem }
.weight-form .input { flex: 1 1 6rem; min-width: 0 }
.weight-form .input > span { white-space: nowrap }
.weight-form input { width: 100%; height: 2.5rem; font-size: 1.1rem }
.weight-form :is(.field-error, .form-error) { order: 1; flex-basis: 100%; margin: 0 }
.weight-form .average { flex-basis: 100% }
.weight-form > button { align-self: stretch; min-width: 6rem; height: auto }
.weight-form > .saved { color: var(--success) }

.tally { grid-template-columns: repeat(3, 1fr) }

/* Moving about a large sale. */
#lot-finder { align-items: start; scroll-margin-block: 6rem }
#lot-finder > p { margin: 0; line-height: 2.6rem }
#lot-finder form { display: grid; grid-template-columns: 7rem auto; gap: 0.5rem }
#lot-finder :is(.field-error, .form-error) { order: 1; grid-column: 1 / -1; margin: 0 }
#lot-finder :is(button, input), .more-lots { min-width: 2.6rem; min-height: 2.6rem }
.more-lots { justify-self: center }

/* Pasting a catalog. The box scrolls, so that a thousand lines don't push Preview out of reach. */
.catalog { align-items: start }
.catalog textarea { min-height: 14rem; max-height: 50vh }
.catalog ul { overflow-wrap: anywhere }
#verdict { outline: none; scroll-margin-block: 6rem }
#preview :is(.mistakes, .description) { white-space: normal; overflow-wrap: anywhere }

@media (max-width: 50rem) {
  .lots > li { grid-template-columns: 1fr auto }
  .lot-action { grid-column: 1 / -1 }
  .tally { grid-template-columns: repeat(3, auto); column-gap: 1rem }
  .tally dd { font-size: 1.3rem }
}
