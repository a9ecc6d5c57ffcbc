.students { display: grid; grid-template-columns: minmax(0, 1fr); gap: 0.75rem; width: min(56rem, 100vw - 2rem); max-width: none; }
h2 { margin: 0; font: 700 1.5rem var(--font-heading); }
footer { display: flex; flex-wrap: wrap; align-items: center; gap: 0.5rem; }
footer small { margin-right: auto; }
