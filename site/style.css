@import "stet/look";

@palette { color: #1f5fae; gray: warm; buttons: ink }

/* The page is a printed booklet, so it's black on white in the dark too. */
:root {
  color-scheme: light;
  --ink: #1b1b1d;
  --faint: #c4c1b8;
  --paper: #fffefa;
  --floor: #ece8de;
  --you: #3f83d4;
  --you-deep: #1f5fae;
  --you-pale: #d6e6f8;
  --partner: #f7c52d;
  --partner-deep: #80600a;
  --partner-pale: #fdf0bd;
  --wrong: #cc3425;
  --wrong-pale: #f9c4ba;
  --tape: #c9975a;
  --radius: 6px;
  --font-sans: "Noto Sans", Verdana, "DejaVu Sans", sans-serif;
  --font-heading: var(--font-sans);
  --font-size: 15px;
}

html, body { background: var(--floor); color: var(--ink); }

.drawing { display: block; width: 100%; height: auto; stroke-linecap: round; stroke-linejoin: round; }

/* A piece of paper, lying on the floor. */
.sheet { padding: 0.9rem 1rem; border: 2px solid var(--ink); border-radius: 10px; background: var(--paper); }
