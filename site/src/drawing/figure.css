.figure-you { --shirt: var(--you); }
.figure-partner { --shirt: var(--partner); }

.skin, .shirt, .hair { stroke: var(--ink); stroke-width: 2.6; }
.skin { fill: var(--paper); }
.shirt { fill: var(--shirt); }
.hair, .eye { fill: var(--ink); }

.leg, .leg-outline, .arm, .arm-outline, .feature, .tool, .roll, .steam { fill: none; stroke: var(--ink); }
.leg-outline { stroke-width: 19; }
.leg { stroke: var(--paper); stroke-width: 13.8; }
.arm-outline { stroke-width: 15; }
.arm { stroke: var(--shirt); stroke-width: 9.8; }
.feature { stroke-width: 2.2; }
.tool { stroke-width: 4; }
.roll { stroke: var(--tape); stroke-width: 8; }
.beam { fill: var(--partner); opacity: 0.55; }
.steam { stroke-width: 1.5; opacity: 0.45; }

.upper { transform-origin: 0 -80px; }

@media (prefers-reduced-motion: no-preference) {
  .upper, .head { transition: rotate 0.4s; }
  .arm, .arm-outline, .feature { transition: d 0.4s; }
  .hand { transition: cx 0.4s, cy 0.4s; }
  .near { transform-origin: 0 -138px; }

  :global(.stage) :is(.pose-fixing, .pose-stooping, .pose-taping, .pose-straining) .near {
    animation: twist 0.32s ease-in-out 4 alternate;
  }
}

@keyframes twist {
  to { rotate: -9deg; }
}
