@import "stet/look";
@import "./charts.css";
@import "./lots.css";

/* The green of a stock trailer, with the yellow of an ear tag for lot numbers. */
@palette { color: #2f6b45; gray: warm }

:root {
  --font-heading: "Iowan Old Style", Charter, Georgia, "Liberation Serif", serif;
  --font-size: 0.9375rem;
  --tag: #f6cf4a;
  --tag-ink: #2b2410;
}

h1 { font-size: 2rem }
h2 { font-family: var(--font-heading); font-size: 1.3rem }
.brand { font-family: var(--font-heading); font-size: 1.15rem }
.back-link { display: inline-flex; align-items: center; gap: 0.4rem; justify-self: start; text-decoration: none }
.back-link + * { margin-top: 0 }
.short-form { max-width: 28rem }

/* The look would cut these to one line, and no other screen shows the rest. */
:where(.list) :is(small, strong) { white-space: normal }

/* A question may have a long name or address in it, and so may a person's row. */
dialog.confirm, .people { overflow-wrap: anywhere }
.people > li { flex-wrap: wrap }
.people > li > div { flex: 1 1 14rem }
.people > li > .row { flex: 0 1 auto; flex-wrap: wrap }

.cards { display: grid; grid-template-columns: repeat(auto-fill, minmax(min(19rem, 100%), 1fr)); gap: 1rem }
.card:has(.covers-card) { position: relative }
.card:has(.covers-card):hover { outline: 1px solid var(--primary-text) }
.covers-card { color: inherit; text-decoration: none }
.covers-card::after { content: ""; position: absolute; inset: 0 }

.sale-card { display: flex; flex-wrap: wrap; align-items: center; gap: 1rem 2rem; border-inline-start: 6px solid var(--tag) }
.sale-card > * { margin: 0 }
.sale-card hgroup { flex: 1 1 16rem }
.sale-card h2 { font-size: 1.6rem }
.sale-card .go { display: inline-flex; align-items: center; gap: 0.4rem; color: var(--primary-text); font-weight: 600 }

.pair { display: grid; grid-template-columns: 1fr 1fr; gap: 1rem; align-items: start }
.added { min-height: 1.5em; margin: 0 }
.segmented { max-width: 100%; overflow-x: auto }

/* Where a trainee stands on a kind. */
.standing-title { display: flex; flex-wrap: wrap; justify-content: space-between; align-items: start; gap: 0.5rem }
.standing h3 { font-family: var(--font-heading); font-size: 1.2rem }
.standing.is-signed-off { border-color: var(--success-mark) }
.pips { display: grid; grid-template-columns: repeat(10, 1fr); gap: 0.25rem; max-width: 24rem; margin: 0; padding: 0; list-style: none }
.pips li { display: grid; place-items: center; aspect-ratio: 1; margin: 0; border: 1px dashed var(--input); border-radius: 0.3rem }
.pips li[data-tip] { position: relative; z-index: 1; border: 0 }
.pips .close { background: var(--primary); color: var(--primary-foreground) }
.pips .missed { background: var(--destructive-soft); color: var(--destructive) }
.pips .waiting { background: var(--warning-soft); color: var(--warning) }
.score { margin: 0; color: var(--muted-foreground) }
.score strong { color: var(--foreground) }

.roster .email { display: block; font-weight: normal; white-space: normal; overflow-wrap: anywhere }
.standing-cell { display: inline-grid; justify-items: start; gap: 0.1rem; padding-block: 0.25rem; color: inherit; text-decoration: none }
.standing-cell:hover { text-decoration: underline }
.standing-cell .badge { width: max-content; max-width: 11rem; height: auto; white-space: normal }
.standing-cell small { color: var(--side); font-weight: 600 }

/* Signing in. */
.welcome { display: grid; grid-template-columns: 1fr 1fr; align-items: center; min-height: 100dvh }
.pitch {
  display: grid; gap: 1rem; align-content: center; height: 100%;
  padding: clamp(1.5rem, 6vw, 5rem); background: #1f4630; color: #f7f3e6;
}
.pitch svg { width: 3.5rem; height: 3.5rem; color: var(--tag) }
.pitch h1 { margin: 0; font-size: clamp(2rem, 4.5vw, 3.5rem); line-height: 1.1 }
.pitch p { margin: 0; max-width: 30rem; font-size: 1.15rem }

@media (max-width: 45rem) {
  .welcome { grid-template-columns: 1fr; align-content: start; gap: 1.5rem }
  .welcome .sign-in { width: calc(100% - 2rem); margin-bottom: 1.5rem }
}

.sign-in { width: 100%; max-width: 24rem; margin-inline: auto }
.signed-out { visibility: hidden }
.sign-in-again { width: 26rem; border: 0; background: none; box-shadow: none }
.sign-in-again[open] { display: grid; gap: 1rem }
.sign-in-again > .row { order: -1 }
.sign-in-again::backdrop { background: var(--background) }
fieldset[name=code] { display: contents }
