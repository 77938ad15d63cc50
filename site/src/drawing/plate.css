.board, .large { fill: var(--paper); stroke: var(--ink); stroke-width: 3; }
.holes { fill: var(--ink); }
.groove { stroke: var(--ink); stroke-width: 1.5; }
.lost { fill: none; stroke: var(--faint); stroke-width: 2; stroke-dasharray: 4 6; }
