.chart { margin: 0; break-inside: avoid; print-color-adjust: exact }
.chart figcaption { color: inherit }

.plot { position: relative; container-type: inline-size; height: 18rem; margin: 1.5rem 1.75rem 2rem 3.25rem; cursor: pointer; font-size: 0.875rem }
.plot > * { position: absolute; pointer-events: none }
.plot > svg { inset: 0; width: 100%; height: 100%; overflow: visible }
polyline { fill: none; stroke: var(--offer); stroke-width: 3; stroke-linejoin: round; stroke-linecap: round; vector-effect: non-scaling-stroke }

.dollar-tick { inset-inline: 0; border-top: 1px solid var(--border) }
.dollar-tick span { position: absolute; right: calc(100% + 0.5rem); translate: 0 -50%; white-space: nowrap; color: var(--muted-foreground) }
.zero-line { border-top: 2px solid var(--foreground); translate: 0 -1px }
.zero-line span { color: var(--foreground); font-weight: 700 }
.year-tick { top: calc(100% + 0.4rem); translate: -50%; color: var(--muted-foreground) }
.axis-name { text-align: center; font-size: 0.875rem }

.band { inset-block: 0; background: color-mix(in srgb, var(--offer) 9%, transparent) }
.cursor { inset-block: 0; width: 2px; translate: -50%; background: var(--primary-text) }
circle { fill: var(--offer); stroke: var(--card); stroke-width: 2 }
.line-end { left: calc(100% + 0.5rem); translate: 0 -50% }

line { stroke: var(--muted-foreground); stroke-width: 1.5; stroke-dasharray: 5 4 }
.change {
  --inset: 0.25rem;
  z-index: 1;
  display: flex;
  align-items: center;
  gap: 0.3em;
  padding: 0.1em 0.15em 0.1em 0.6em;
  /* It's centered on its year, unless that would take it past the plot and over the lines' letters. */
  left: calc(var(--across) * 1cqw);
  translate: min(-50%, (100 - var(--across)) * 1cqw - 100%);
  border: 1px solid var(--input);
  border-radius: 1em;
  background: var(--card);
  font-size: 0.8rem;
  font-weight: 600;
  white-space: nowrap;
}
.change.tier-1 { --inset: 2rem }
.change.tier-2 { --inset: 3.75rem }

/* The labels go on the side that the lines leave emptier. */
.chart-total_cost .change { top: var(--inset) }
.chart-money_back .change { bottom: var(--inset) }
