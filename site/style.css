@import "stet/look";

@palette { color: #1f5fae; gray: warm; buttons: ink }

/* The page is a printed booklet, so it's black on white in the dark too. */
:root {
  color-scheme: light;
  --ink: #1b1b1d;
  --faint: #c4c1b8;
  --paper: #fffefa;
  --floor: #ece8de;
  --you: #3f83d4;
  --you-deep: #1f5fae;
  --you-pale: #d6e6f8;
  --partner: #f7c52d;
  --partner-deep: #80600a;
  --partner-pale: #fdf0bd;
  --wrong: #cc3425;
  --wrong-pale: #f9c4ba;
  --heart: #e8583f;
  --tape: #c9975a;
  --phone-stage-height: max(24dvh, 9rem);
  --radius: 6px;
  --font-sans: "Noto Sans", Verdana, "DejaVu Sans", sans-serif;
  --font-heading: var(--font-sans);
  --font-size: 15px;
}

html, body { background: var(--floor); color: var(--ink); }

.drawing { display: block; width: 100%; height: auto; stroke-linecap: round; stroke-linejoin: round; }

/* A piece of paper, lying on the floor. */
.sheet { padding: 0.9rem 1rem; border: 2px solid var(--ink); border-radius: 10px; background: var(--paper); }

.page { max-width: 80rem; margin-inline: auto; padding: 0 1rem 3rem; background: none; }

.masthead { display: flex; flex-wrap: wrap; align-items: center; gap: 0 0.6rem; min-height: 3.2rem; }
.masthead h1 { margin: 0; margin-inline-end: auto; font-size: 1.15rem; font-weight: 800; text-transform: uppercase; }
.time-left { margin: 0; font-size: 0.85rem; }
.time-left b { font-size: 1.15rem; }

/* A step is headed as in the booklet, with a large number. */
.step { display: flex; align-items: center; gap: 0.8rem; margin: 0; font-size: 1.15rem; line-height: 1.2; }
.step small { display: block; margin-top: 0.15rem; color: var(--muted-foreground); font-size: 0.82rem; font-weight: 400; letter-spacing: 0; }
.step-number { font-size: 2.8rem; font-weight: 800; line-height: 1; }

@media (max-width: 640px) {
  .page { padding-inline: 0.5rem; }
  .masthead { gap: 0; min-height: 2.6rem; }
  .masthead:has(.time-left) h1 { position: absolute; clip-path: inset(50%); }
  .time-left { margin-inline-end: auto; font-size: 0.72rem; }
  .masthead button { padding-inline: 0.35rem; }
  .step { font-size: 1rem; }
  .step-number { font-size: 2.1rem; }
}

@media print {
  html, body { background: white; }
  .page { print-color-adjust: exact; }
}

button.outlined { border: 2px solid var(--ink); background: var(--paper); color: var(--ink); }

@media (hover: hover) {
  button.outlined:hover:enabled { background: var(--you-pale); }
}
