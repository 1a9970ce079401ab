.totals {
  display: grid;
  grid-template-columns: repeat(4, minmax(0, 1fr));
  gap: .75rem 1rem;
  margin: 0;
  padding: .7rem 1rem;
  background: var(--card);
  border: 1px solid var(--border);
  border-radius: var(--panel-radius);
}
dt, dd { margin: 0; color: var(--muted-foreground); font-size: .78rem }
.figure { color: var(--foreground); font-size: 1.3rem; font-weight: 650; line-height: 1.25 }

@media (width < 44rem) {
  .totals { grid-template-columns: repeat(2, minmax(0, 1fr)) }
}
