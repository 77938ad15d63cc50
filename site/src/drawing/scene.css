.player.out { scale: 0.74; opacity: 0.55; }
.player.returning { scale: 0.74; }
.bent .bubble { translate: 0 34px; }
.cloud { fill: var(--paper); stroke: var(--ink); stroke-width: 2.2; }
.letter { font-size: 22px; font-weight: 700; text-anchor: middle; fill: var(--ink); }
.sign :global(svg) { width: 24px; height: 24px; stroke-width: 1.5; }
.sign-no, .sign-finger, .sign-puzzle, .sign-found { color: var(--wrong); }

@media (prefers-reduced-motion: no-preference) {
  .player { transition: translate 0.55s ease-in-out, scale 0.55s ease-in-out, opacity 0.55s; }
}
