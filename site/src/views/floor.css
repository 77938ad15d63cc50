.floor { display: grid; gap: 0.7rem 1rem; grid-template-columns: minmax(0, 1fr); align-items: start; }
.scene, .controls { display: grid; grid-template-columns: minmax(0, 1fr); gap: 0.7rem; outline: none; }

@media (min-width: 901px) {
  .floor { grid-template: auto 1fr / minmax(0, 1fr) min(29rem, 44%); }
  .controls { grid-area: 1 / 2 / span 2; }
}

/* On a phone, the room stays in sight while the controls scroll under it. */
@media (max-width: 900px) and (min-height: 600px) {
  .scene { position: sticky; top: 0; z-index: 1; gap: 0.3rem; padding-block: 0.3rem; background: var(--floor); }

  /* A control that gets the focus is scrolled clear of the drawing, its caption and Robin's card. */
  :global(html):has(.floor) { scroll-padding-top: calc(max(24dvh, 9rem) + 16rem); }

  /* Those have more lines while there's a secret to warn of, when Robin has just found one or come back to a snag, and after a run of holding. */
  :global(html):has(.floor):has(:global(.secrets), :global(.panel:last-child :is(.burst, .returning)), :global(.run)) { scroll-padding-top: calc(max(24dvh, 9rem) + 21rem); }
  :global(html):has(.floor):has(:global(.run .feelings li:nth-child(4))) { scroll-padding-top: calc(max(24dvh, 9rem) + 26rem); }
}

/* On a short phone, a run with that many lines would leave no space for the controls, so the room scrolls too. */
@media (max-width: 900px) and (max-height: 739px) {
  .scene:has(:global(.run .feelings li:nth-child(4))) { position: static; }
  :global(html):has(.floor):has(:global(.run .feelings li:nth-child(4))) { scroll-padding-top: 0; }
}
