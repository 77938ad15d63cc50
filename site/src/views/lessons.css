.lessons { display: grid; grid-template-columns: repeat(auto-fit, minmax(min(15rem, 100%), 1fr)); gap: 0.7rem; margin: 0; padding: 0; list-style: none; }
li { margin: 0; }
li :global(.drawing) { max-height: 8.5rem; }
p { margin: 0.5rem 0 0; font-size: 0.87rem; line-height: 1.4; }
