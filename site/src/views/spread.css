figure { margin: 0 0 0.75rem; }
figcaption { display: flex; justify-content: space-between; gap: 1rem; color: var(--muted-foreground); font-size: 0.8rem; }
svg { display: block; width: 100%; height: auto; }
text { fill: var(--muted-foreground); font-size: 12.5px; text-anchor: middle; }

.axis { stroke: var(--input); }
.rank { stroke: var(--primary-text); stroke-width: 1.5; }
.rank-label { fill: var(--primary-text); font-weight: 700; }

circle { fill: var(--tone); cursor: pointer; }
circle:hover, .listed { stroke: var(--foreground); stroke-width: 2; }
.dimmed { opacity: 0.2; }

@media (prefers-reduced-motion: no-preference) {
  circle { transition: translate 0.4s ease-out, opacity 0.2s; }
}
