.gestures { display: grid; grid-template-columns: 1fr 1fr; gap: 0.5rem; outline: none; }

.gesture {
  justify-content: start;
  gap: 0.55rem;
  height: auto;
  min-height: 3.7rem;
  padding: 0.4rem 0.6rem;
  text-align: start;
  white-space: normal;
}

/* A hint with a warning needs a whole row, and so the button before it gets one too. */
.gesture.wordy, .gesture:has(+ .wordy) { grid-column: 1 / -1; }

.gesture :global(svg) { flex: none; width: 1.5rem; height: 1.5rem; }
.gesture b { display: block; font-size: 0.9rem; line-height: 1.2; }
.gesture small { display: block; color: var(--muted-foreground); font-size: 0.75rem; font-weight: 400; line-height: 1.25; }
