.advice { display: grid; grid-template-columns: repeat(auto-fit, minmax(min(20rem, 100%), 1fr)); gap: 0.6rem; }
p { margin: 0; }
.student-warning { margin-bottom: 0.6rem; }
.student-warning:last-child { margin-bottom: 1rem; }

.note {
  display: flex;
  flex-wrap: wrap;
  grid-column: 1 / -1;
  align-items: center;
  gap: 0.1rem 0.5rem;
  padding: 0.25rem 0.5rem;
  border-radius: 5px;
  background: var(--muted);
  color: var(--muted-foreground);
  font-size: 0.85rem;
}

.note span { flex: 1 1 9rem; }
.note button { font-size: inherit; }
.kept { color: var(--foreground); }
.keep { margin-right: 0.5rem; }
.urgent { background: var(--warning-soft); color: var(--warning); font-weight: 600; }

@media (pointer: coarse) {
  .note button { padding-block: 0.4rem; }
}
