.undo { outline: none; }

/* Here the form comes first and can fill the window, so Undo has a bar along the bottom. */
@media (width < 64rem) {
  .undo {
    position: fixed;
    inset: auto 0 0;
    z-index: 5;
    padding: 0.4rem 1rem;
    border-top: 1px solid var(--border);
    background: var(--background);
    text-align: end;
  }
}
