.snag { display: grid; gap: 0.7rem; border-color: var(--wrong); }
.step-number { padding-inline: 0.3rem; color: var(--wrong); }
p { margin: 0; }

.memory { display: flex; align-items: center; gap: 0.8rem; }
.evidence { flex: 0 0 56%; padding: 0.5rem; border: 2px dashed var(--ink); border-radius: 2rem; background: var(--partner-pale); }
.verdict { font-size: 0.9rem; line-height: 1.35; }
.owner { font-weight: 700; }

.undoing { padding-top: 0.6rem; border-top: 1px solid var(--faint); font-size: 0.82rem; }
ol { display: flex; flex-wrap: wrap; gap: 0.3rem; margin: 0.35rem 0 0; padding: 0; list-style: decimal inside; }
li { margin: 0; padding: 0.1rem 0.55rem; border: 1.5px solid var(--ink); border-radius: 4px; background: var(--partner-pale); }
li::marker { color: var(--ink); font-weight: 700; }
li.yours { background: var(--you-pale); }
