.room { fill: none; stroke: var(--faint); stroke-width: 2; }
.boards { fill: #f5f2ea; stroke: none; }
.doorway { fill: #f5f2ea; }
.night { fill: #dfe4ee; }
.moon { fill: var(--paper); stroke: #9aa3b5; stroke-width: 1.5; }
.cushion { fill: var(--paper); }

.wall-clock { fill: var(--paper); stroke: var(--ink); }
.hand { stroke-width: 3; }
.minute-hand { stroke-width: 2; }

.plank { fill: var(--paper); stroke: var(--ink); stroke-width: 1.4; }
.screw { fill: var(--screw, var(--paper)); stroke: var(--ink); stroke-width: 1.1; }
.lost-screw { --screw: var(--wrong); }

@media (prefers-reduced-motion: no-preference) {
  .hand, .moon { transition: rotate 1s, translate 1s; }
}
