.filters {
  display: grid;
  grid-template-columns: repeat(auto-fit, minmax(min(10rem, 100%), 1fr));
  gap: 0.75rem 1.25rem;
  align-items: start;
}

label, .subjects { display: grid; gap: 0.35rem; min-width: 0; }
input { width: 100%; }
.limit span { display: flex; flex-wrap: wrap; justify-content: space-between; gap: 0 0.5rem; }
.limit b { color: var(--primary-text); font-variant-numeric: tabular-nums; }
.limit input { height: 2.25rem; }
