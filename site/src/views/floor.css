.floor { display: grid; gap: 0.7rem 1rem; grid-template-columns: minmax(0, 1fr); align-items: start; }
.scene, .controls { display: grid; grid-template-columns: minmax(0, 1fr); gap: 0.7rem; outline: none; }

@media (min-width: 901px) {
  .floor { grid-template: auto 1fr / minmax(0, 1fr) min(29rem, 44%); }
  .controls { grid-area: 1 / 2 / span 2; }
}

/* On a phone, the room stays in sight while the controls scroll under it. */
@media (max-width: 900px) and (min-height: 600px) {
  .scene { position: sticky; top: 0; z-index: 1; gap: 0.3rem; padding-block: 0.3rem; background: var(--floor); }

  /* A control that gets the focus is scrolled clear of the room and the words under it. */
  :global(html):has(.floor) { scroll-padding-top: calc(var(--phone-stage-height) + var(--words-height)); }

  /* Each of these is the tallest that the caption, its lines and Robin's card have been measured at
     for that `Wordiness`, with 2rem or more to spare. That's 13.6, 18.2 and 23.6rem, in DejaVu Sans
     at 320 px wide. focus.tests has those three evenings, and measures them again. */
  :global(html):has(.words-usual) { --words-height: 16rem; }
  :global(html):has(.words-long) { --words-height: 21rem; }
  :global(html):has(.words-longest) { --words-height: 26rem; }
}

/* On a short phone, the longest would leave no space for the controls, so the room scrolls too. */
@media (max-width: 900px) and (max-height: 739px) {
  .words-longest { position: static; }
  :global(html):has(.words-longest) { scroll-padding-top: 0; }
}
