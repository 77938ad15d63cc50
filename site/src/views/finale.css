.finale { display: grid; gap: 1.2rem 2.5rem; align-items: center; padding: clamp(1rem, 3vw, 2rem); }
.product, .label { display: grid; gap: 0.9rem; min-width: 0; }

h2 { margin: 0; outline: none; font-size: clamp(2.6rem, 6vw, 4.6rem); font-weight: 800; line-height: 1.05; }
.meaning { margin: 0; }

blockquote { margin: 0; padding: 0.8rem 1rem; border: 2px solid var(--ink); border-radius: 1.2rem 1.2rem 1.2rem 0; color: var(--ink); font-size: 1.25rem; line-height: 1.3; }
blockquote small { display: block; margin-bottom: 0.2rem; color: var(--muted-foreground); font-size: 0.78rem; }

.figures { display: grid; grid-template-columns: repeat(4, 1fr); gap: 1rem; margin: 0; }
.figures div { display: block; }
dt { white-space: nowrap; color: var(--muted-foreground); font-size: 0.78rem; font-weight: 400; }
dd { margin: 0; font-size: 1.5rem; font-weight: 800; }

.inquest { grid-column: 1 / -1; padding-top: 1rem; border-top: 1px solid var(--faint); }
h3 { margin: 0 0 0.5rem; }
ul { display: grid; grid-template-columns: repeat(auto-fill, minmax(min(20rem, 100%), 1fr)); gap: 0.6rem; margin: 0; padding: 0; list-style: none; }
li { margin: 0; padding: 0.5rem 0.8rem; border-radius: 6px; font-size: 0.9rem; line-height: 1.4; }
.by-you { background: var(--you-pale); }
.by-partner { background: var(--partner-pale); }

@media (min-width: 901px), print {
  .finale { grid-template-columns: 4fr minmax(min-content, 3fr); }
}

@media print {
  .buttons { display: none; }
}
