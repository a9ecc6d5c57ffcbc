.replays {
  display: grid;
  grid-template-columns: repeat(auto-fit, minmax(7.5rem, 1fr));
  gap: 0.6rem;
  margin: 0;
  padding: 0;
  list-style: none;
}

li {
  display: flex;
  flex-direction: column;
  gap: 0.15rem;
  margin: 0;
  padding: 0.6rem 0.8rem;
  border: 1px solid var(--border);
  border-top: 4px solid var(--tone);
  border-radius: var(--radius);
  background: var(--card);
}

.year, small { color: var(--muted-foreground); }
strong { color: var(--tone-text); font: 700 1.2rem var(--font-heading); font-variant-numeric: lining-nums; }
.won { font-weight: 600; }
.won small { display: block; font-weight: 400; }
.story { display: grid; margin-top: 0.35rem; padding-top: 0.4rem; border-top: 1px solid var(--border); }
