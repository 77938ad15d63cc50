.instructions { display: grid; gap: 0.6rem; }

.ways { display: grid; grid-template-columns: 1fr 1fr; gap: 1rem; padding-top: 0.7rem; border-top: 1px solid var(--faint); }
.way { display: grid; grid-template-columns: minmax(0, 4.2rem) 1fr; gap: 0.35rem 0.5rem; align-items: stretch; }
.way svg { grid-row: span 2; align-self: center; }
.way button { height: auto; min-height: 2.5rem; padding-inline: 0.4rem; }

.only-way { min-height: 3rem; }
.shortfall { margin: 0; color: var(--wrong); font-weight: 700; }

@media (max-width: 900px) {
  .instructions { gap: 0.3rem; padding: 0.5rem 0.7rem; }
  .instructions :global(.diagram) { max-height: 11rem; }
}

/* On the narrowest phones, the space between the two ways goes to their drawings. */
@media (max-width: 359px) {
  .ways { gap: 0.5rem; }
  .way { column-gap: 0.25rem; }
}
