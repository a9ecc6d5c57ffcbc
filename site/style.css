@import "stet/look";

/* The build works out the page's colors from this one. Each view's own rules are beside its code. */
@palette { color: #33409a; gray: warm }

:root {
  --font-heading: "Iowan Old Style", "Palatino Linotype", Georgia, "Liberation Serif", serif;
  --masthead: light-dark(#1f2759, #171b3a);
  --marigold: #f6b93b;
  --top-bar: 0rem;
}

/* An outlook and a year's outcome share their colors. */
.is-likely, .is-cleared {
  --tone: var(--success-mark);
  --tone-soft: var(--success-soft);
  --tone-text: var(--success);
}

.is-borderline, .is-near {
  --tone: light-dark(#e39a0b, #f2b441);
  --tone-soft: var(--warning-soft);
  --tone-text: var(--warning);
}

.is-distant, .is-missed {
  --tone: light-dark(#c9636b, #d9838a);
  --tone-soft: var(--destructive-soft);
  --tone-text: var(--destructive);
}

.is-unknown, .is-no_seat, .is-missing, .is-near_but_missing {
  --tone: var(--input);
  --tone-soft: var(--secondary);
  --tone-text: var(--muted-foreground);
}

.desk {
  display: grid;
  grid-template: auto 1fr / 20rem minmax(0, 1fr);
  min-height: 100dvh;
}

.desk > aside {
  position: sticky;
  top: 0;
  max-height: 100dvh;
  overflow-y: auto;
  border-right: 1px solid var(--border);
}

.desk > main { padding: 0.75rem 1.75rem 3rem; }

.toolbar { display: flex; align-items: center; gap: 1rem; margin-bottom: 1rem; }
.screens { flex: 1; }
.screens [role="tab"] { font-size: 1.05rem; }

/* On the right, a toast would cover the rows' buttons. */
.toasts { --toasts-inset: auto auto 1rem 1rem; }

.masthead {
  grid-column: 1 / -1;
  display: flex;
  flex-wrap: wrap;
  align-items: center;
  gap: 0.5rem 0.75rem;
  padding: 0.7rem 1.25rem;
  background: var(--masthead);
}

.masthead > svg { width: 1.7rem; height: 1.7rem; color: var(--marigold); }
.masthead h1 { margin: 0; color: white; font-size: 1.45rem; }
.masthead > p { margin: 0 auto 0 0.25rem; color: #c4c9ea; font-size: 0.85rem; }

.masthead .row > button { border-color: #ffffff40; background: none; box-shadow: none; color: white; }
.masthead .row > button:hover { background: #ffffff20; }
.masthead .row > button.primary { border-color: var(--marigold); background: var(--marigold); color: #1f2759; }

/* Undo is always in view, so whatever is scrolled to has to stop short of it. */
@media screen and (width >= 64rem) {
  :root { --top-bar: 3rem; scroll-padding-top: 4rem; }
  .toolbar { position: sticky; top: 0; z-index: 5; min-height: var(--top-bar); padding-block: 0.25rem; background: var(--background); }
  .toolbar * { scroll-margin-top: -4rem; }
}

@media screen and (width < 64rem) {
  /* These leave room for a toast too, which would otherwise cover the row. */
  :root { scroll-padding-bottom: 10rem; }
  .desk { padding-bottom: 7rem; }
  .toasts { --toasts-inset: auto auto 4.25rem 1rem; }
}

@media (width < 64rem) {
  .desk { grid-template: auto auto 1fr / minmax(0, 1fr); }
  .desk > aside { position: static; max-height: none; border-right: 0; border-bottom: 1px solid var(--border); }
  .desk > main { padding-inline: 1rem; }
}

@media print {
  :root { print-color-adjust: exact; font-size: 14px; }
  .desk { display: block; }
  .desk > main { padding: 0; }
  .masthead, .desk > aside, .screen-only { display: none !important; }
}
