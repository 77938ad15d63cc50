.room-sheet { margin: 0; padding: 0; overflow: hidden; }

.stage { max-height: max(100dvh - 17.5rem, 11rem); }

figcaption { min-height: 4.6rem; padding: 0.6rem 1rem; border-top: 2px solid var(--ink); color: var(--ink); }
.caption { margin: 0; font-size: 1rem; }

.feelings { display: flex; flex-wrap: wrap; gap: 0.25rem 0.4rem; margin: 0.3rem 0 0; padding: 0; list-style: none; }
.feelings li { margin: 0; padding: 0.05rem 0.55rem; border-radius: 1rem; background: var(--partner-pale); font-size: 0.8rem; }
.feelings li::first-letter { text-transform: uppercase; }

@media (max-width: 900px) {
  .stage { max-height: var(--phone-stage-height); }
  figcaption { min-height: 3.6rem; padding: 0.35rem 0.7rem; }
  .caption { font-size: 0.85rem; line-height: 1.3; }
  .feelings li { font-size: 0.72rem; }
}
