.furniture { transition: transform 0.6s; }
.part { --wood: var(--paper); }
.part.by-you { --wood: var(--you-pale); }
.part.by-partner { --wood: var(--partner-pale); }
.part.highlight { --wood: #9b9993; }
.part.culprit { --wood: var(--wrong-pale); }

.face, .knob { fill: var(--wood); stroke: var(--ink); stroke-width: 2.2; }
.face.side { fill: color-mix(in srgb, var(--wood) 90%, var(--ink)); }
.face.upper { fill: color-mix(in srgb, var(--wood) 55%, var(--paper)); }
.inlay { fill: none; stroke: var(--ink); stroke-width: 1; opacity: 0.45; }

.ghost-part :is(.face, .knob) { fill: #ffffff66; stroke-width: 1.5; stroke-dasharray: 5 5; }
.ghost-part .inlay { display: none; }

.shirt { stroke: var(--ink); stroke-width: 2; }
.shirt-you { fill: var(--you); }
.shirt-partner { fill: var(--partner); }

.tape rect { fill: var(--tape); stroke: var(--ink); stroke-width: 1.4; }
.secret rect { fill: var(--paper); stroke: var(--you-deep); stroke-width: 2.2; }
.secret circle { fill: none; stroke: var(--you-deep); stroke-width: 3; stroke-dasharray: 4 6.77; }
.burst { fill: var(--partner); stroke: var(--ink); stroke-width: 2.2; }
.cross circle { fill: var(--wrong); stroke: var(--paper); stroke-width: 3; }
.tick circle { fill: var(--ink); stroke: var(--paper); stroke-width: 3; }
.cross path, .tick path { fill: none; stroke: var(--paper); stroke-width: 4; }

/* On the stage, a part swings into place as it's fitted. */
@media (prefers-reduced-motion: no-preference) {
  :global(.stage) .part { animation: arrive 0.7s cubic-bezier(0.3, 1.3, 0.5, 1); }
  :global(.stage) .by-you { --from: -70px; }
  :global(.stage) .by-partner { --from: 70px; }
}

@keyframes arrive {
  from { translate: var(--from) -30px; opacity: 0; }
}
