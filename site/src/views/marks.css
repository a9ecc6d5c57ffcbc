.outlook, .thin {
  display: inline-block;
  padding: 0.1rem 0.55rem;
  border-radius: 1rem;
  font-size: 0.8rem;
  font-weight: 600;
  white-space: nowrap;
}

.outlook { background: var(--tone-soft); color: var(--tone-text); }
.safe { background: var(--success); color: var(--background); }
.thin { margin-left: 0.3rem; border: 1px dashed var(--input); color: var(--muted-foreground); font-weight: 400; }

.misses { grid-column: 1 / -1; margin: 0; color: var(--warning); font-size: 0.85rem; }
.uncounted { display: block; }

/* The line across the middle is the student's rank. */
.bars {
  display: inline-flex;
  height: 2.4rem;
  padding-inline: 2px;
  vertical-align: middle;
  background: linear-gradient(var(--input), var(--input)) center / 100% 1px no-repeat;
}

.year { position: relative; width: 1.15rem; }
.bar { position: absolute; inset: 50% 3px auto; border-radius: 0 0 2px 2px; background: var(--tone); }
.is-cleared .bar { inset: auto 3px 50%; border-radius: 2px 2px 0 0; }

.gap {
  position: absolute;
  inset: 28% 2px;
  display: grid;
  place-content: center;
  border: 1px dashed var(--input);
  border-radius: 3px;
  background: var(--background);
  color: var(--muted-foreground);
  font-size: 0.7rem;
}

.program { display: grid; justify-content: start; gap: 0.1rem; padding: 0; text-align: left; white-space: normal; }
.program:hover { background: none; }
.program:hover strong { color: var(--primary-text); text-decoration: underline; }
.program small { color: var(--muted-foreground); font-weight: 400; }

.choice { min-width: 4.9rem; }
.choice[aria-pressed="true"] { border-color: var(--primary); background: var(--primary); color: var(--primary-foreground); }
