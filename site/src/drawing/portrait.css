.ground { stroke: var(--faint); stroke-width: 2; }
.heart { fill: var(--heart); stroke: var(--ink); stroke-width: 2.4; }
