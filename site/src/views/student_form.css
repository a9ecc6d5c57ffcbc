aside {
  display: grid;
  gap: 0.9rem;
  align-content: start;
  padding: 1.25rem;
  background: var(--sidebar);
}

fieldset { display: grid; gap: 0.6rem; min-width: 0; margin: 0; padding: 0; border: 0; }
legend { margin-bottom: 0.35rem; padding: 0; font-size: 1em; }
select, input:not([type="checkbox"]) { width: 100%; min-width: 0; }

.pair { display: grid; grid-template-columns: 1fr 1fr; gap: 0.6rem; align-items: start; }
.pair > * { min-width: 0; }
.segmented { display: flex; width: 100%; }
.segmented button { flex: auto; padding-inline: 0.4rem; }

.exam { margin-top: 0.15rem; }
.exam legend { font: 600 1.05rem var(--font-heading); }
.rank span { color: var(--muted-foreground); font-size: 0.8rem; }
.rank span::first-letter { text-transform: uppercase; }
.rank input { font-size: 1.05rem; font-weight: 600; font-variant-numeric: tabular-nums; }
.not-entered input:not([aria-invalid="true"]), .not-confirmed select { border-color: var(--warning-mark); }

/* On a second line, Confirm would be where the categories are once it has gone, under a double click. */
.not-confirmed .row { flex-wrap: nowrap; width: max-content; margin-top: 0.3rem; }
.not-confirmed small { color: var(--warning); }
