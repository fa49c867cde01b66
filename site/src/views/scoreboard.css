.scoreboard {
  display: grid;
  grid-template-columns: auto 1fr;
  gap: 0.8rem 2.2rem;
  align-items: center;
}

h2 { font: 500 0.85rem var(--font-sans); color: var(--muted-foreground) }
output {
  display: block;
  font-size: 3.3rem;
  font-weight: 700;
  line-height: 1.1;
  letter-spacing: -0.03em;
  font-variant-numeric: tabular-nums;
  color: var(--blend);
}
dl, dl > div { display: flex; gap: 0.3rem; margin: 0; font-size: 0.85rem }
dl { gap: 0.8rem }
dt { color: var(--muted-foreground); font-weight: 400 }
dd { margin: 0; font-weight: 600; font-variant-numeric: tabular-nums }

.whole-row { grid-column: 1 / -1 }
.note { margin-top: 0.35rem }

@media (width < 40rem) {
  .scoreboard { grid-template-columns: 1fr }
}
