small { display: block; margin-top: 0.1rem; color: var(--muted-foreground); text-wrap: balance; }
.pages { margin-top: 0.6rem; }

/* The columns sit close together, so that they all fit on a small laptop. */
@media (width < 88rem) {
  .results :global(:is(th, td)) { min-width: 0; padding-right: 0; }
}

/* On a tablet there's no room for the latest closing rank, which is a press away in the details. */
@media (40rem <= width < 76rem) {
  .results :global(:is(th, td):nth-child(4) > *) { display: none; }
  .results :global(:is(th, td):nth-child(4)) { width: 0; padding: 0; font-size: 0; }
}
