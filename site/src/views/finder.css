.finder { display: grid; grid-template-columns: minmax(0, 1fr); gap: 1rem; }

.groups {
  display: grid;
  grid-template-columns: repeat(auto-fit, minmax(7.5rem, 1fr));
  gap: 0.6rem;
  overflow: visible;
  border: 0;
  box-shadow: none;
}

.groups :global([role="tab"]) {
  display: block;
  height: auto;
  margin: 0;
  padding: 0;
  border: 0;
  border-radius: var(--radius);
  box-shadow: none;
}

.group {
  display: grid;
  align-content: start;
  height: 100%;
  padding: 0.5rem 0.8rem 0.6rem;
  border: 1px solid var(--border);
  border-radius: var(--radius);
  background: var(--card);
  color: var(--foreground);
  text-align: left;
  white-space: normal;
}

.is-all { --tone: var(--primary); --tone-soft: var(--selected); --tone-text: var(--primary-text); }
.group:hover { border-color: var(--tone); }
.group b { color: var(--tone-text); font: 700 1.7rem var(--font-heading); font-variant-numeric: lining-nums; }
.group .title { font-weight: 600; }
.group small { color: var(--muted-foreground); font-weight: 400; }

.groups :global([aria-selected="true"]) .group {
  border-color: var(--tone);
  background: var(--tone-soft);
  box-shadow: inset 0 0 0 1px var(--tone);
}

.all { justify-content: end; margin-block: 0.6rem; outline: none; }

footer { display: grid; gap: 0.25rem; color: var(--muted-foreground); font-size: 0.85rem; }
footer p { margin: 0; }
