.own-request {
  grid-column: 1 / -1;
  display: grid;
  grid-template-columns: repeat(4, minmax(0, 1fr));
  gap: .75rem 1.25rem;
  padding: .7rem 1rem;
  border-top: 1px solid var(--border);
}
.span { display: grid; grid-template-columns: auto minmax(0, 1fr) 4.6rem; gap: .25rem .35rem; align-items: center }
b { grid-column: 1 / -1; font-weight: 550 }
small { color: var(--muted-foreground); font-size: .78rem }

@media (width < 78rem) {
  .own-request { grid-template-columns: repeat(auto-fit, minmax(max(15rem, 40%), 1fr)) }
}
