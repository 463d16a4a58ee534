.results { display: grid; grid-template-columns: minmax(0, 1fr); gap: 2.5rem }

.verdict {
  --tone: var(--good);
  display: grid;
  gap: 0.9rem;
  padding: 1.5rem 1.75rem;
  border: 1px solid var(--rule);
  border-top: 4px solid var(--tone);
  border-radius: 14px;
  background: var(--panel);
}

.verdict h2 { margin: 0; font-size: clamp(1.6rem, 3vw, 2.1rem) }
.halt { --tone: var(--bad) }
.recommended { grid-template-columns: minmax(0, 1fr) minmax(0, 1.5fr); gap: 2.5rem }
.recommended > div { display: grid; gap: 0.75rem; align-content: start }

.eyebrow {
  color: var(--tone);
  font-size: 0.8rem;
  font-weight: 700;
  letter-spacing: 0.08em;
  text-transform: uppercase;
}

.strip-first { font-size: 1.1rem; font-weight: 600 }
.reason { color: var(--muted-foreground); font-size: 0.92rem }

.figures { display: flex; flex-wrap: wrap; gap: 0.75rem 2rem; margin: 0.25rem 0 }
.figures dt, .figures dd { margin: 0; color: var(--muted-foreground); font-size: 0.85rem }

.figures dt + dd {
  color: var(--ink);
  font-family: var(--font-heading);
  font-size: 1.7rem;
  font-weight: 600;
  line-height: 1.25;
}

.build-up {
  display: grid;
  grid-template-columns: minmax(0, 3fr) minmax(15.5rem, 2fr);
  gap: 1.25rem;
  align-items: center;
}

.build-up .drawing { font-size: 17px }
.build-up figcaption { margin: 0; color: var(--ink); font-size: 0.88rem }
.layer-list { margin: 0; padding: 0; list-style: none }

.layer-list li {
  display: flex;
  gap: 0.45rem;
  align-items: center;
  margin: 0;
  padding: 0.3rem 0;
  border-bottom: 1px solid var(--rule);
}

.layer-list .badge { height: auto; padding: 0 0.4rem; font-size: 0.72rem }
.layer-list .number { margin-inline-start: auto; white-space: nowrap }
.layer-list [data-fate="stripped"] > :not(.badge) { text-decoration: line-through }
.sum { margin-top: 0.5rem; font-size: 0.85rem; font-weight: 600; text-align: end }
.sum span { white-space: nowrap }

.tasks { display: grid; gap: 0.75rem; margin: 0; padding-inline-start: 1.4rem }
.tasks li::marker { color: var(--tone); font-weight: 700 }
.tasks button { height: auto; margin-top: 0.4rem; padding-block: 0.3rem; white-space: normal }
.tasks p { margin-block: 0; color: var(--muted-foreground) }

@media (max-width: 1000px) {
  .recommended { grid-template-columns: minmax(0, 1fr); gap: 1.25rem }
}

@media (max-width: 600px) {
  .verdict { padding: 1.1rem 1rem }
  .build-up { grid-template-columns: minmax(0, 1fr); gap: 0.5rem }
}
