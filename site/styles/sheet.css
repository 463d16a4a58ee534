.sheet {
  display: grid;
  grid-template-columns: minmax(0, 1fr) minmax(0, 1.1fr);
  gap: 1.25rem 3rem;
  padding: 1.75rem 2rem;
  border: 1px solid var(--rule);
  border-radius: 14px;
  background: var(--panel);
}

.sheet > header {
  display: flex;
  flex-wrap: wrap;
  grid-column: 1 / -1;
  gap: 1rem;
  align-items: center;
  justify-content: space-between;
}

.sheet :is(h2, h3) { margin: 0 }

.sheet aside {
  display: grid;
  grid-template-columns: minmax(0, 1fr);
  gap: 1rem;
  align-content: start;
}

.sheet .scene { max-width: 26rem }

.to-ask {
  margin: 0;
  padding-inline-start: 1.75rem;
  font-family: var(--font-heading);
  font-size: 1.15rem;
  line-height: 1.35;
}

.to-ask li {
  margin: 0 0 0.9rem;
  padding: 0 0 0.9rem 0.25rem;
  border-bottom: 1px dotted var(--rule);
  break-inside: avoid;
}

.to-ask li::marker { color: var(--good); font-weight: 700 }

.facts {
  display: grid;
  grid-template-columns: auto minmax(0, 1fr);
  gap: 0.4rem 1rem;
  margin: 0;
  font-size: 0.92rem;
}

.facts dt { color: var(--muted-foreground) }
.facts dd { margin: 0 }

@media screen and (max-width: 1000px) {
  .sheet { grid-template-columns: minmax(0, 1fr); padding: 1.1rem 1rem }
}

@media print {
  html, body, .sheet { background: none }
  .page { padding: 0 }
  .masthead p, .masthead button, [role="tablist"], .step-buttons, .sheet button { display: none }
  .page .notices { display: none }
  .sheet { display: block; padding: 0; border: 0 }
  .sheet aside { break-inside: avoid }
  .sheet .scene { max-width: 18rem }

  /* This leaves room to write each answer. */
  .to-ask { margin-top: 1rem; font-size: 1rem }
  .to-ask li { padding-bottom: 2.5rem }
}
