.asking { display: grid; grid-template-columns: minmax(0, 1fr) minmax(0, 1fr); gap: 2.5rem; align-items: start }
.asking > figure { position: sticky; top: 1rem }
.questions { display: grid; grid-template-columns: minmax(0, 1fr); gap: 1.25rem }

.presets { display: flex; flex-wrap: wrap; gap: 0.5rem }
.presets [aria-pressed="true"] { background: var(--primary); color: var(--primary-foreground) }

.layers { padding: 0.6rem 0.75rem; border: 1px solid var(--rule); border-radius: var(--radius); background: var(--sheet) }
.layers .side { margin: 0.15rem 0.25rem; color: var(--muted-foreground); font-size: 0.75rem; letter-spacing: 0.08em; text-transform: uppercase }
.layers li { padding: 0.25rem 0; border: 0; background: var(--sheet); box-shadow: none }
.layer { display: grid; flex: 1; grid-template-columns: auto minmax(0, 1fr) 6.5rem auto; gap: 0.5rem; align-items: center }
.layer select, .layer input { width: 100%; min-width: 0 }
.layer input { text-align: end }

@media (max-width: 860px) {
  .asking { grid-template-columns: minmax(0, 1fr); gap: 1.25rem }
  .asking > figure { position: static; width: 100%; max-width: 520px; margin-inline: auto }
}

@media (max-width: 600px) {
  .layers { padding-inline: 0.25rem }
  .layer { grid-template-columns: minmax(0, 1fr) 5.75rem auto; gap: 0.25rem }
  .layer .swatch { display: none }
}
