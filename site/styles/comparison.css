#comparison { display: grid; grid-template-columns: minmax(0, 1fr); gap: 0.9rem }

.panel {
  padding: 0.4rem 1.5rem 0.6rem;
  border: 1px solid var(--rule);
  border-radius: 14px;
  background: var(--panel);
}

.results table { --row-background: var(--panel); font-size: 0.92rem }

.results td small {
  display: block;
  color: var(--muted-foreground);
  font-size: 0.78rem;
  font-weight: 400;
}

#comparison td { padding-block: 0.45rem }
#comparison tr:has(.is-recommended) { --row-background: color-mix(in srgb, var(--good) 10%, var(--panel)) }

.system { display: flex; gap: 0.5rem; align-items: center; font-weight: 600 }
.system button { flex: 0 1 auto; height: auto; white-space: normal; text-align: start }
.system + small { margin-inline-start: 1.55rem }
.where { display: inline-block; max-width: 13rem; font-size: 0.85rem; line-height: 1.3 }
.where::first-letter { text-transform: uppercase }

.sparkline { display: block; width: 120px; height: 34px }
.sparkline .area { fill: var(--water); opacity: 0.2 }
.sparkline .line { fill: none; stroke: var(--water); stroke-width: 1.5; stroke-linejoin: round }

:where(.stamp, .outcome, .sizes button) { --tone: var(--good) }
[data-shortfall] { --tone: var(--bad) }
[data-shortfall="too_thick"], [data-shortfall="no_warmer"] { --tone: var(--muted-foreground) }

.stamp {
  padding: 0.2rem 0.6rem;
  border-radius: 1rem;
  background: color-mix(in srgb, var(--tone) 13%, var(--panel));
  color: var(--tone);
  font-size: 0.82rem;
  font-weight: 600;
  white-space: nowrap;
}

.stamp.is-recommended { background: var(--tone); color: var(--panel) }

.ruled-out {
  margin: 0;
  padding: 0;
  color: var(--muted-foreground);
  font-size: 0.85rem;
  list-style: none;
}

details.panel { padding-block: 0.2rem }
details.panel summary { padding-block: 0.6rem; font-weight: 600 }
.method p { max-width: 46rem; margin-bottom: 0.8rem }

@media (max-width: 600px) {
  .panel { padding-inline: 0.9rem }
}
