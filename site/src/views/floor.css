.floor { display: grid; gap: 0.7rem 1rem; grid-template-columns: minmax(0, 1fr); align-items: start; }
.scene, .controls { display: grid; gap: 0.7rem; outline: none; }

@media (min-width: 901px) {
  .floor { grid-template: auto 1fr / minmax(0, 1fr) min(29rem, 44%); }
  .controls { grid-area: 1 / 2 / span 2; }
}
