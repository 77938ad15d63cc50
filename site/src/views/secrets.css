.secrets { padding-block: 0.55rem; border-style: dashed; }
h2 { display: flex; align-items: center; gap: 0.4rem; margin: 0; font-size: 0.9rem; }
ul { margin: 0; padding: 0; list-style: none; }
li { margin: 0.3rem 0 0; font-size: 0.82rem; line-height: 1.35; }
.at-risk b { color: var(--wrong); }
