.partner-card {
  display: flex;
  flex-wrap: wrap;
  align-items: center;
  justify-content: space-between;
  gap: 0.4rem 1rem;
  min-height: 5.2rem;
  padding-block: 0.55rem;
  background: var(--partner-pale);
}

.partner-card > :first-child { flex: 1 1 17rem; }
p { margin: 0; }
.forecast { font-weight: 700; line-height: 1.3; }
.mood-words { margin-top: 0.15rem; color: #55513f; font-size: 0.8rem; }

[role="meter"] { display: flex; align-items: center; gap: 1px; }
.name { width: 4.2rem; font-size: 0.85rem; }
b { width: 1.7rem; text-align: end; }

.warmth { --pip: var(--heart); }
.pride { --pip: var(--partner); }
.pip { display: flex; opacity: 0.22; transition: opacity 0.5s; }
.pip :global(svg) { width: 1.1rem; height: 1.1rem; }
.pip.lit { opacity: 1; }
.pip.lit :global(svg) { fill: var(--pip); }

@media (max-width: 900px) {
  .partner-card { gap: 0.1rem; min-height: 0; padding: 0.35rem 0.7rem; }
  .forecast { font-size: 0.85rem; }
  .mood-words { margin: 0; font-size: 0.72rem; }
  .meters { display: grid; flex: 1 1 100%; grid-template-columns: repeat(2, minmax(0, auto)); justify-content: space-between; gap: 0.75rem; }
  .name { width: auto; margin-inline-end: 0.2rem; font-size: 0.72rem; }

  /* The pips give way, so that the words and the figures needn't. */
  .pip { min-width: 0; }
  .pip :global(svg) { width: min(2.3vw, 1rem); max-width: 100%; }
  b { flex: none; width: 1.4rem; font-size: 0.85rem; }
}
