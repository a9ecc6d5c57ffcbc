.shortlist { display: grid; grid-template-columns: minmax(0, 1fr); gap: 1.25rem; container-type: inline-size; }
h2 { margin: 0; font: 600 1.25rem var(--font-heading); }
h2 small { display: inline-block; margin-left: 0.4rem; color: var(--muted-foreground); font: 400 0.85rem var(--font-sans); }

header { display: flex; flex-wrap: wrap; align-items: center; justify-content: space-between; gap: 0.4rem; margin-bottom: 0.5rem; }
header .years { margin-right: 3.55rem; color: var(--muted-foreground); font-size: 0.85rem; }

.choices { gap: 0.4rem; }
.choices > :global(li) { padding: 0.5rem; border: 1px solid var(--border); border-radius: var(--radius); background: var(--card); }

.choices > :global(li:has(.out-of-order)) { border-color: var(--warning-mark); }

.choice-row {
  display: grid;
  flex: 1;
  grid-template-columns: 2.6rem minmax(0, 1fr) 11rem auto 2.25rem;
  gap: 0.4rem 0.75rem;
  align-items: center;
  min-width: 0;
  scroll-margin-block: 0.75rem;
}

/* On paper this stands in for the number's field. */
.place { display: none; color: var(--primary-text); font: 700 1.35rem var(--font-heading); font-variant-numeric: lining-nums; text-align: center; }
.about { display: grid; gap: 0.15rem; }
.about small { color: var(--muted-foreground); }

.years { display: grid; grid-template-columns: repeat(5, 4.6rem); gap: 0.25rem; text-align: center; }
.fate { align-content: center; padding: 0.45rem 0; border: 1px solid transparent; border-radius: 5px; font-size: 0.8rem; white-space: nowrap; }
.won { background: var(--success); color: var(--background); font-weight: 700; }
.held { border-color: var(--success-mark); background: var(--success-soft); color: var(--success); white-space: normal; }
.passed-over { background: var(--success-soft); color: var(--success); }
.failed { background: var(--destructive-soft); color: var(--destructive); }
.blank { border: 1px dashed var(--input); color: var(--muted-foreground); }

@container (width < 60rem) {
  .choice-row { grid-template-columns: 2.6rem minmax(0, 1fr) 8.5rem auto 2.25rem; column-gap: 0.4rem; }
  .years { grid-template-columns: repeat(5, 3.6rem); gap: 2px; }
  header .years { margin-right: 3.2rem; }
  .choices { --heads-room: 3.75rem; }  /* The heading may take two lines. */
  .fate { font-size: 0.72rem; }
}

/* The years stay in view, so a row that's scrolled to has to stop short of them. */
@media screen {
  @container (width >= 42rem) {
    .column-heads {
      position: sticky;
      top: var(--top-bar);
      z-index: 4;
      flex-wrap: nowrap;
      margin-bottom: 0.25rem;
      padding-bottom: 0.25rem;
      background: var(--background);
    }

    .choices :global(:is(li, .choice-row, button, input)) { scroll-margin-top: var(--heads-room, 2.25rem); }
  }
}

/* With less room still, the years go on a line of their own, and each names itself. */
@container (width < 42rem) {
  header .years { display: none; }
  .choice-row { grid-template-columns: 2.6rem minmax(0, 1fr) 2.25rem; gap: 0.4rem; }
  .remove { grid-area: 1 / 3; }
  .about { display: flex; flex-wrap: wrap; grid-column: 1 / -1; align-items: baseline; gap: 0.5rem; }
  .choice-row .years { grid-column: 1 / -1; grid-template-columns: repeat(5, minmax(0, 1fr)); gap: 2px; }
  .fate { align-content: start; padding: 0.2rem 0; font-size: 0.72rem; }
  .fate::before { content: attr(data-year); display: block; font-weight: 400; }
}

@media print {
  .place { display: block; }
  .choices > :global(li) { break-inside: avoid; }
  .choices > :global(li > button) { display: none; }
}
