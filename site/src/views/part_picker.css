.part-picker { width: min(38rem, 94vw); max-width: none; }
.choices { display: grid; grid-template-columns: 2fr 3fr; gap: 1rem; align-items: center; }
ul { margin: 0; padding: 0; list-style: none; }
li { display: flex; align-items: center; justify-content: space-between; gap: 0.5rem; margin: 0; padding: 0.3rem 0; }
li + li { border-top: 1px solid var(--floor); }
small { display: block; color: var(--muted-foreground); }
