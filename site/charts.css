/* The charts are plain elements placed by percentages, so their text stays readable on a phone. */
:root {
  --too-light: light-dark(#2563a8, #7db4f0);
  --too-heavy: light-dark(#b8480f, #f39a5e);
  --band: color-mix(in srgb, var(--success-mark) 17%, transparent);
}

.dot, .key-dot { width: 0.8rem; height: 0.8rem; border: 2.5px solid var(--too-light); border-radius: 50%; background: var(--card) }
.dot { position: absolute; translate: -50% -50% }
:is(.dot, .key-dot).heavy { border-color: var(--too-heavy) }
:is(.dot, .key-dot).close { border-color: var(--primary-text); background: var(--primary-text) }
.dot.past-end, .key-past-end { border-radius: 0; rotate: 45deg }
.band { position: absolute; inset: 0; background: var(--band) }

.legend { display: flex; flex-wrap: wrap; justify-content: center; gap: 0.25rem 1.25rem; margin-top: 0.75rem; color: var(--muted-foreground); font-size: 0.85rem }
.legend span { display: inline-flex; align-items: center; gap: 0.4rem }
.key-dot.key-past-end { border-color: var(--muted-foreground) }
.key-band { width: 1.3rem; height: 0.8rem; background: var(--band) }
.key-typical { width: 3px; height: 1rem; background: var(--foreground) }

.leans { margin: 0; padding: 0.4rem 0.9rem; border-radius: var(--radius); background: color-mix(in srgb, var(--side) 10%, transparent); font-size: 1.05rem }
.leans b { color: var(--side) }
.too-light { --side: var(--too-light) }
.too-heavy { --side: var(--too-heavy) }

.lean-chart { display: grid; gap: 0.35rem; margin: 0 }
.lean-row { display: grid; grid-template: "kind track verdict" / 7rem 1fr 11rem; align-items: center; gap: 0.25rem 1.5rem }
.lean-kind { grid-area: kind; overflow-wrap: anywhere }
.lean-verdict { grid-area: verdict; display: grid; margin: 0; line-height: 1.3 }
.lean-verdict small, .lean-ends, .lean-ticks { color: var(--muted-foreground); font-size: 0.85rem }
.lean-track, .lean-ends, .lean-ticks { grid-area: track; position: relative }
.lean-track {
  height: 4.25rem; border: 1px solid var(--border); border-radius: var(--radius);
  background: linear-gradient(var(--input), var(--input)) center / 1px 100% no-repeat var(--card);
}
.lean-track .typical { position: absolute; inset-block: 0; width: 3px; translate: -50%; background: var(--foreground) }
.lean-ends { display: flex; justify-content: space-between }
.lean-ticks { height: 1.25rem }
.lean-ticks span { position: absolute; translate: -50% }

.trend-chart { display: grid; grid-template-columns: 3rem 1fr; column-gap: 0.5rem; margin: 1.25rem 0 0 }
.trend-chart > :is(.trend-days, .legend) { grid-column: 2 }
.trend-ticks, .trend-plot { position: relative; height: 17rem }
.trend-ticks, .trend-days, .trend-plot small { color: var(--muted-foreground); font-size: 0.85rem }
.trend-ticks span { position: absolute; right: 0; translate: 0 -50% }
.trend-days { margin-top: 0.25rem }
.trend-plot {
  border: 1px solid var(--border); border-radius: var(--radius);
  background: linear-gradient(var(--input), var(--input)) center / 100% 1px no-repeat var(--card);
}
.trend-plot .stem { position: absolute; width: 1px; translate: -50%; background: var(--input) }
.heavy-end, .light-end { position: absolute; left: 0.5rem }
.heavy-end { top: 0.25rem }
.light-end { bottom: 0.25rem }
.earning-run { position: absolute; inset-block: 0; border-inline: 1px dashed var(--success-mark); background: color-mix(in srgb, var(--tag) 12%, transparent) }
.trend-plot .earning-run small { position: absolute; top: 0.25rem; right: 0.5rem; color: var(--success); font-weight: 600; white-space: nowrap }

@media (max-width: 45rem) {
  .lean-row { grid-template: "kind verdict" "track track" / 1fr auto; align-items: end }
  .lean-verdict { justify-items: end; margin-top: 0.5rem }
  .lean-verdict small:last-child { display: none }
  .lean-ticks span:first-child { translate: 0 }
  .lean-ticks span:last-child { translate: -100% }
}
