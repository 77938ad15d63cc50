.floor { display: grid; grid-template-columns: minmax(0, 1fr) 29rem; gap: 0.7rem 1rem; align-items: start; }
.scene, .controls { display: grid; gap: 0.7rem; outline: none; }

@media (max-width: 900px) {
  .floor { grid-template-columns: minmax(0, 1fr); }
}
