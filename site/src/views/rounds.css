svg { width: 100%; height: auto; }
text { fill: var(--muted-foreground); font-size: 13px; text-anchor: middle; }
circle { fill: var(--tone); stroke: var(--popover); stroke-width: 1.5; }

.cleared-zone { fill: var(--success-soft); }
.rank { stroke: var(--primary-text); stroke-width: 2; }
.link { stroke: var(--input); }
.gap { fill: var(--popover); fill-opacity: 0.85; stroke: var(--input); stroke-dasharray: 4 4; }
.key { margin: -0.75rem 0 0; color: var(--muted-foreground); font-size: 0.8rem; text-align: center; }

.closing { padding: 0.2rem 0.4rem; border-radius: 4px; }
.cleared { background: var(--success-soft); color: var(--success); font-weight: 600; }
.cleared::before { content: "✓ " / "cleared at "; }

@media (width < 40rem) {
  text { font-size: 20px; }
  .rounds :global(:is(th, td)) { padding-inline: 1px; font-size: 0.75rem; }
  .closing { padding-inline: 0.2rem; }
  .cleared::before { content: "" / "cleared at "; }
}
