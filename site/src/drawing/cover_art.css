.printed { --you-pale: var(--paper); }
.ground { stroke: var(--faint); stroke-width: 2; }
.cloud, .bolt { fill: var(--paper); stroke: var(--ink); stroke-width: 2.6; }
.storm .cloud { fill: var(--faint); }
.bolt { fill: var(--partner); stroke-width: 2; }
.tick, .strike { fill: none; stroke: var(--ink); stroke-width: 7; }
.strike { stroke: var(--wrong); }

@media (prefers-reduced-motion: no-preference) {
  .storm { animation: brood 2.4s ease-in-out infinite alternate; }
  .storm + .storm { animation-delay: -1.2s; }
}

@keyframes brood {
  to { translate: 0 -7px; }
}
