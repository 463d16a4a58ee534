html, body { background: var(--paper); color: var(--ink) }

.page { max-width: 1180px; margin-inline: auto; padding: 1.75rem 1.5rem 3rem }

h1, h2, h3 { font-family: var(--font-heading); font-weight: 600; letter-spacing: -0.01em }
h1 { font-size: clamp(1.8rem, 4vw, 2.6rem); line-height: 1.1 }
h2 { font-size: 1.6rem; line-height: 1.2 }
h3 { font-size: 1.25rem }
hgroup p { margin-top: 0.35rem }
figure { margin: 0 }

.masthead {
  display: flex;
  flex-wrap: wrap;
  gap: 0.75rem 2rem;
  align-items: center;
  justify-content: space-between;
  margin-bottom: 1.25rem;
  scroll-margin: 2rem;
}

.drawing { display: block; width: 100%; height: auto; font-size: 14px }
.drawing text { fill: var(--ink) }

@media (max-width: 600px) {
  .page { padding: 1rem 0.9rem 2rem }
  .drawing { font-size: 20px }
}

[role="tablist"] {
  gap: 0;
  margin-bottom: 1.75rem;
  border-bottom: 1px solid var(--rule);
  counter-reset: step;
}

[role="tab"] {
  flex: 1;
  gap: 0.5rem;
  height: auto;
  padding: 0.7rem 0.5rem;
  font-size: 1rem;
  counter-increment: step;
}

[role="tab"]::before {
  content: counter(step) / "";
  display: grid;
  place-items: center;
  width: 1.6rem;
  height: 1.6rem;
  border: 1px solid var(--rule);
  border-radius: 50%;
  background: var(--panel);
  font-size: 0.8rem;
}

[role="tab"][aria-selected="true"]::before {
  border-color: var(--primary);
  background: var(--primary);
  color: var(--primary-foreground);
}

#content:focus { outline: none }

.step-buttons {
  display: flex;
  gap: 0.75rem;
  padding-top: 1.25rem;
  border-top: 1px solid var(--rule);
}

.step-buttons button { height: 2.6rem; padding-inline: 1.1rem }
.step-buttons .primary { margin-inline-start: auto }

@media (max-width: 760px) {
  [role="tab"] {
    flex: auto;
    flex-direction: column;
    gap: 0.2rem;
    min-width: 0;
    padding-inline: 0;
    font-size: 0.72rem;
  }
}

/* Along the bottom of a phone, a refused entry's notice would be under the keyboard, or over Next. */
@media (max-width: 860px) {
  .notices:has([data-kind="error"]) { --toasts-inset: 1rem 1rem auto auto }
}

.example-note {
  margin: -0.75rem 0 1rem;
  color: var(--muted-foreground);
  font-size: 0.9rem;
  font-style: italic;
}

.small-print {
  margin-top: 2.5rem;
  color: var(--muted-foreground);
  font-size: 0.85rem;
  text-align: center;
}
