.at-fitted { --screw: var(--ink); }
.at-dish { --screw: var(--paper); }
.at-sofa { --screw: var(--wrong); }
.at-your_pocket { --screw: var(--you); }
.at-their_pocket { --screw: var(--partner); }

ul { display: flex; flex-wrap: wrap; justify-content: center; gap: 0 1rem; margin: 0.2rem 0 0; padding: 0; font-size: 0.8rem; list-style: none; }
li { margin: 0; }

li::before {
  content: "";
  display: inline-block;
  width: 0.7em;
  height: 0.7em;
  margin-inline-end: 0.4em;
  border: 1px solid var(--ink);
  border-radius: 50%;
  background: var(--screw);
}
