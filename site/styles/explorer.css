#explorer {
  display: grid;
  grid-template-columns: minmax(0, 1fr);
  gap: 0.9rem;
  outline: none;
  scroll-margin: 1rem;
}

.picker { display: flex; flex-wrap: wrap; gap: 0.6rem 1rem; align-items: center }
.picker select { width: auto; height: 3.1rem; font-weight: 600 }
.sizes { display: flex; flex-wrap: wrap; gap: 0.4rem }

.sizes button {
  display: grid;
  gap: 0;
  width: auto;
  padding: 0.35rem 0.8rem;
  border: 1px solid var(--rule);
  border-radius: var(--radius);
  background: var(--panel);
  font-weight: 600;
  line-height: 1.3;
  text-align: center;
}

.sizes small { color: var(--tone); font-size: 0.75rem }

.sizes [aria-pressed="true"] {
  border-color: var(--tone);
  box-shadow: 0 0 0 1px var(--tone);
  background: color-mix(in srgb, var(--tone) 10%, var(--panel));
}

.go-with p { margin: 0; color: var(--muted-foreground); font-size: 0.92rem }

.viewer {
  display: grid;
  grid-template-columns: minmax(0, 2fr) minmax(0, 1fr);
  gap: 2rem;
  padding: 1.25rem 1.5rem;
  border: 1px solid var(--rule);
  border-radius: 14px;
  background: var(--panel);
}

.viewer > * {
  display: grid;
  grid-template-columns: minmax(0, 1fr);
  gap: 0.75rem;
  align-content: start;
}

.outcome {
  padding: 0.7rem 0.9rem;
  border-radius: var(--radius);
  background: color-mix(in srgb, var(--tone) 11%, var(--panel));
  font-size: 0.92rem;
}

.outcome strong { color: var(--tone) }
.month-note { min-height: 4.5em; font-size: 0.92rem }

/* The padding keeps the zoom buttons off the ruler. */
.profile { box-sizing: content-box; padding-bottom: 1.25rem }
.profile .outdoors { fill: light-dark(#e6eff2, #24323c) }
.profile .indoors { fill: light-dark(#fbf0da, #3d3222) }
.profile .veil { fill: var(--panel); opacity: 0.5 }
.profile .grid path { stroke: var(--ink); opacity: 0.12 }
.profile .grid text { fill: var(--muted-foreground); font-size: 0.9em; text-anchor: end }
.profile > path { fill: none; stroke-width: 3; stroke-linejoin: round }
.profile > .halo { stroke: var(--panel); stroke-width: 7; opacity: 0.8 }
.profile > .upper { stroke: var(--heat) }
.profile > .lower { stroke: var(--water); stroke-dasharray: 8 4 }
.profile .water rect { fill: var(--water); opacity: 0.4 }
.profile .water path { fill: var(--water); stroke: var(--panel); stroke-width: 1.2 }
.profile .air text { text-anchor: middle }
.profile .air .upper { fill: var(--heat); font-weight: 700 }
.profile .air .lower { fill: var(--water); font-weight: 700; dominant-baseline: hanging }

.viewer figcaption { margin: 0 }
.viewer h4 { margin: 0.9rem 0 0.2rem; font-size: 0.88rem }

/* The numbers give the order when the list runs to two columns. */
.viewer .layer-list {
  columns: 17rem;
  column-gap: 2rem;
  color: var(--ink);
  font-size: 0.88rem;
  counter-reset: layer;
}

.viewer .layer-list li { break-inside: avoid; counter-increment: layer }
.viewer .layer-list li::before { content: counter(layer); width: 2ch; color: var(--muted-foreground) }

.key {
  display: flex;
  flex-wrap: wrap;
  gap: 0.25rem 1.25rem;
  justify-content: center;
  margin: 0;
  font-size: 0.85rem;
}

.key span::before {
  content: "";
  display: inline-block;
  width: 1.4rem;
  margin-inline-end: 0.4rem;
  vertical-align: middle;
}

.key .upper::before { border-top: 3px solid var(--heat) }
.key .lower::before { border-top: 3px dashed var(--water) }
.key .water::before { width: 0.6rem; height: 1rem; background: var(--water); opacity: 0.6 }

.month-bars {
  --bar-height: 11rem;
  position: relative;
  display: grid;
  grid-template-columns: repeat(12, minmax(0, 1fr));
  height: calc(var(--bar-height) + 3rem);
}

.month-bars button {
  display: flex;
  flex-direction: column;
  gap: 0;
  align-items: stretch;
  justify-content: end;
  height: 100%;
  padding: 0;
  border-radius: 6px;
}

.month-bars .bar {
  flex: none;
  min-height: 1px;
  margin-inline: 3px;
  border-radius: 3px 3px 0 0;
  background: var(--water);
  opacity: 0.45;
}

.month-bars .initial { height: 1.5rem; font-size: 0.8rem; line-height: 1.5rem; text-align: center }

.month-bars [aria-pressed="true"] {
  background: color-mix(in srgb, var(--water) 12%, transparent);
  font-weight: 700;
}

.month-bars [aria-pressed="true"] .bar { opacity: 1 }

.month-bars .limit {
  position: absolute;
  inset-inline: 0;
  z-index: 1;
  border-bottom: 1px dashed var(--bad);
  color: var(--bad);
  font-size: 0.75rem;
  pointer-events: none;
}

.month-bars .limit span { padding-inline: 0.25rem; border-radius: 4px; background: var(--panel) }

@media (prefers-reduced-motion: no-preference) {
  .profile > path { transition: d 0.35s }
  .month-bars .bar { transition: height 0.35s }
}

@media (max-width: 860px) {
  .viewer { grid-template-columns: minmax(0, 1fr); gap: 1.25rem }
  .month-bars { --bar-height: 6rem }
}

@media (max-width: 600px) {
  .viewer { padding: 0.9rem 0.6rem }
  .profile { padding-bottom: 2.5rem; font-size: 21px }
  .picker select, .sizes { width: 100% }
  .sizes { flex-wrap: nowrap; gap: 0.25rem }
  .sizes button { flex: 1; padding-inline: 0; font-size: 0.9rem }
  .sizes small { font-size: 0.68rem }
}
