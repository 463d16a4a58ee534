.asking {
  display: grid;
  grid-template-columns: minmax(0, 1fr) minmax(0, 1fr);
  gap: 2.5rem;
  align-items: start;
}

.asking > figure { position: sticky; top: 1rem }
.questions { display: grid; grid-template-columns: minmax(0, 1fr); gap: 1.25rem }

.presets { display: flex; flex-wrap: wrap; gap: 0.5rem }
.presets [aria-pressed="true"] { background: var(--primary); color: var(--primary-foreground) }

.layers {
  padding: 0.6rem 0.75rem;
  border: 1px solid var(--rule);
  border-radius: var(--radius);
  background: var(--panel);
}

.layers .side {
  margin: 0.15rem 0.25rem;
  color: var(--muted-foreground);
  font-size: 0.75rem;
  letter-spacing: 0.08em;
  text-transform: uppercase;
}

.layers li { padding: 0.25rem 0; border: 0; background: var(--panel); box-shadow: none }

.layer {
  display: grid;
  flex: 1;
  grid-template-columns: auto minmax(0, 1fr) 6.5rem auto;
  gap: 0.5rem;
  align-items: center;
}

.layer select, .layer input { width: 100%; min-width: 0 }
.layer input { padding-inline: 0.25rem 0; text-align: end }

@media (max-width: 860px) {
  .asking { grid-template-columns: minmax(0, 1fr); gap: 1.25rem }
  .asking > figure { position: static; width: 100%; max-width: 520px; margin-inline: auto }
  .asking > .questions + figure { order: -1; max-width: 300px }
}

@media (max-width: 600px) {
  .layers { padding-inline: 0.25rem }
  .layer { grid-template-columns: minmax(0, 1fr) 5.75rem auto; gap: 0.25rem }
  .layer .swatch { display: none }
}

.options { display: block; min-width: 0; margin: 0; padding: 0; border: 0 }
.options legend { margin: 0 0 0.5rem; padding: 0; font-size: 1rem; font-weight: 600 }
.help { margin: -0.25rem 0 0.6rem; color: var(--muted-foreground); font-size: 0.9rem }
.options > div { display: flex; flex-wrap: wrap; gap: 0.5rem }

.options > div:has(small) {
  display: grid;
  grid-template-columns: repeat(auto-fill, minmax(10rem, 1fr));
}

.options label {
  display: grid;
  grid-template-columns: auto 1fr;
  gap: 0.1rem 0.55rem;
  align-content: start;
  align-items: center;
  padding: 0.55rem 0.8rem;
  border: 1px solid var(--rule);
  border-radius: var(--radius);
  background: var(--panel);
  cursor: pointer;
}

.options small { grid-column: 2; line-height: 1.3 }
.options label:hover { border-color: var(--primary) }

.options label:has(:checked) {
  border-color: var(--primary);
  background: color-mix(in srgb, var(--primary) 9%, var(--panel));
}

.follow-up {
  display: grid;
  gap: 1.1rem;
  margin-inline-start: 0.4rem;
  padding-inline-start: 1.1rem;
  border-inline-start: 3px solid var(--rule);
}

.finding {
  --tone: var(--muted-foreground);
  padding: 0.7rem 0.9rem;
  border-radius: var(--radius);
  background: color-mix(in srgb, var(--tone) 12%, var(--panel));
  font-weight: 500;
}

.finding:is([data-cause="rain"], [data-cause="plumbing"], [data-cause="within_wall"]) {
  --tone: var(--bad);
}

.finding[data-cause="condensation"] { --tone: var(--water) }

.spare > div {
  display: grid;
  grid-template-columns: minmax(0, 1fr) 6.5rem;
  gap: 1rem;
  align-items: center;
}

.spare input { width: 100%; min-width: 0; text-align: end }
.spare .unset { opacity: 0.45 }
