.number-field { position: relative; display: block; }

input {
  width: 100%;
  min-width: 0;
  padding: 0;
  color: var(--primary-text);
  font: 700 1.15rem var(--font-heading);
  font-variant-numeric: lining-nums;
  text-align: center;
}

/* It lies over the row, so that nothing shifts under the pointer when it comes or goes. */
.below { position: absolute; top: calc(100% + 0.3rem); left: 0; z-index: 1; white-space: nowrap; }
small.below { padding: 0.4rem 0.6rem; border: 1px solid; border-radius: 5px; background: var(--card); }

/* A mouse has a keyboard beside it, and could hit this on its way to the next row's number. */
@media not (any-pointer: coarse) {
  button.below { display: none; }
}
