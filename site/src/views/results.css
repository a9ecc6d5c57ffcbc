small { display: block; margin-top: 0.1rem; color: var(--muted-foreground); }
