small { display: block; margin-top: 0.1rem; color: var(--muted-foreground); text-wrap: balance; }

/* The columns sit close together, so that they all fit on a small laptop. */
@media (width < 88rem) {
  .results :global(:is(th, td)) { min-width: 0; padding-right: 0; }
}
