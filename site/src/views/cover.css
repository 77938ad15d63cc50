.cover { display: grid; gap: 0.7rem; padding-top: 1rem; }
.front { display: grid; gap: 1rem 2.5rem; align-items: center; padding: clamp(1rem, 2.5vw, 2rem); }

.refusal { border-color: var(--wrong); }

form { display: grid; gap: 0.9rem; max-width: none; }
h1 { margin: 0; font-size: clamp(2rem, 4.2vw, 3.4rem); font-weight: 800; line-height: 1; text-transform: uppercase; }
p { margin: 0; font-size: 1.05rem; }

fieldset { margin: 0; padding: 0; border: 0; }
.quarrels { display: flex; flex-wrap: wrap; gap: 0.5rem; }
.quarrels button { display: block; flex: 1 1 0; height: auto; padding: 0.5rem 0.4rem; font-size: 0.85rem; line-height: 1.3; white-space: normal; }
.quarrels small { display: block; font-weight: 400; }
.quarrels button.outlined[aria-pressed="true"]:enabled { background: var(--partner); }

.start { display: flex; flex-wrap: wrap; align-items: center; gap: 0.6rem 1.2rem; }
.start button { height: 3.2rem; padding-inline: 2rem; font-size: 1.1rem; font-weight: 700; }
.start label { display: flex; align-items: center; gap: 0.5rem; font-size: 0.85rem; font-weight: 400; }
.start input { width: 6rem; }

.range h2 { margin: 1rem 0 0.6rem; font-size: 1.3rem; }
.range h2 small { margin-inline-start: 0.4rem; font-size: 0.85rem; font-weight: 400; letter-spacing: 0; }
ul { display: grid; gap: 0.5rem; margin: 0; padding: 0; list-style: none; }
li { position: relative; display: flex; flex-wrap: wrap; align-items: baseline; gap: 0 0.6rem; margin: 0; padding: 0.5rem 0.8rem; border: 2px dashed var(--faint); border-radius: 10px; }
li.found { border: 2px solid var(--ink); background: var(--paper); }
li b { display: block; font-size: 1.15rem; }

/* An ending's link covers its whole card. */
li a { display: inline-flex; align-items: center; gap: 0.35rem; color: inherit; font-weight: inherit; }
li a::after { content: ""; position: absolute; inset: 0; }

@media (hover: hover) {
  li.found:has(a:hover) { background: var(--you-pale); }
}

@media (min-width: 901px) {
  .front { grid-template-columns: 1fr 1fr; }
  ul { grid-template-columns: repeat(3, 1fr); }
}
