.help { width: min(62rem, 94vw); max-width: none; }
h2 { outline: none; }
h3 { margin: 0 0 0.4rem; font-size: 1rem; }
.more { display: grid; grid-template-columns: repeat(auto-fit, minmax(min(16rem, 100%), 1fr)); gap: 0.5rem 2.5rem; margin-top: 1.2rem; font-size: 0.9rem; }
ul { margin: 0; }
