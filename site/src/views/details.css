.details { width: min(44rem, 100vw); max-width: none; }
.body, .seat { display: grid; grid-template-columns: minmax(0, 1fr); gap: 1rem; }
header { display: flex; align-items: start; gap: 0.5rem; }
hgroup { margin-right: auto; }
h2 { font: 700 1.7rem var(--font-heading); }
p { margin: 0; }

.facts { display: flex; flex-wrap: wrap; justify-content: space-between; gap: 0.6rem 1.25rem; margin: 0; padding: 0.8rem 1rem; border-radius: var(--radius); background: var(--secondary); }
dt { color: var(--muted-foreground); font-size: 0.8rem; font-weight: 400; }
dd { margin: 0.2rem 0 0; font-weight: 600; }

@media (width < 40rem) {
  .facts { display: grid; grid-template-columns: 1fr 1fr; }
}
