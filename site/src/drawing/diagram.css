/* The booklet is printed in black alone. */
.printed { --you: var(--paper); --partner: var(--paper); --you-pale: var(--paper); }

.leader, .lens, .arrow { stroke: var(--ink); stroke-width: 1.5; }
.lens { fill: var(--paper); stroke-width: 2.5; }
.arrow { fill: var(--ink); }
.count { font-size: 22px; font-weight: 700; fill: var(--ink); }
