.help { width: min(42rem, 100vw - 2rem); max-width: none; }
h2 { font: 700 1.5rem var(--font-heading); outline: none; }
dl { display: grid; grid-template-columns: 1fr; gap: 0.7rem; margin-block: 1rem; }
dl div { display: flex; flex-wrap: wrap; gap: 0 1rem; }
dt { width: 7rem; color: var(--foreground); font-weight: 600; }
dd { flex: 1 1 16rem; margin: 0; }
footer { text-align: right; }
