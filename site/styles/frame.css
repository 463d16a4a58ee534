html, body { background: var(--paper); color: var(--ink) }

.page { max-width: 1180px; margin-inline: auto; padding: 1.75rem 1.5rem 3rem }

h1, h2, h3 { font-family: var(--font-heading); font-weight: 600; letter-spacing: -0.01em }
h1 { font-size: clamp(1.8rem, 4vw, 2.6rem); line-height: 1.1 }
h2 { font-size: 1.6rem; line-height: 1.2 }
h3 { font-size: 1.25rem }
hgroup p { margin-top: 0.35rem }
figure { margin: 0 }

.masthead {
  display: flex;
  flex-wrap: wrap;
  gap: 0.75rem 2rem;
  align-items: center;
  justify-content: space-between;
  margin-bottom: 1.25rem;
}

.drawing { display: block; width: 100%; height: auto; font-size: 14px }
.drawing text { fill: var(--ink) }

@media (max-width: 600px) {
  .page { padding: 1rem 0.9rem 2rem }
  .drawing { font-size: 20px }
}
