.manual { margin-top: 1.5rem; }
header { display: flex; flex-wrap: wrap; align-items: center; justify-content: space-between; gap: 0.5rem; margin-bottom: 0.7rem; }
h2 { margin: 0; font-size: 1.3rem; }

ol { display: grid; grid-template-columns: repeat(auto-fill, minmax(min(16rem, 100%), 1fr)); gap: 0.7rem; margin: 0; padding: 0; list-style: none; }

.panel { margin: 0; padding: 0.4rem 0.7rem 0.6rem; break-inside: avoid; }
.panel p { margin: 0.4rem 0 0; font-size: 0.8rem; line-height: 1.35; }

/* The number and the time keep their corners, and a label that won't fit between them goes below. */
.heading { display: flow-root; line-height: 1.9rem; }
.count { float: left; margin-right: 0.4rem; font-size: 1.7rem; font-weight: 800; }
time { float: right; color: var(--muted-foreground); font-size: 0.8rem; }

.note { display: inline-flex; align-items: center; gap: 0.2rem; margin-right: 0.3rem; padding: 0.05rem 0.45rem; border-radius: 1rem; font-size: 0.72rem; line-height: 1.4; vertical-align: middle; }
.note :global(svg) { flex: none; width: 0.85rem; height: 0.85rem; }
.mistake { background: var(--wrong); color: white; }
.unseen { background: var(--floor); }

@media print {
  ol { grid-template-columns: repeat(3, minmax(0, 1fr)); }
  label { display: none; }
}
