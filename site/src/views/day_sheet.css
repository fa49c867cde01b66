.sheet {
  display: grid;
  grid-template-columns: minmax(0, 1fr);
  gap: 0.6rem;
  margin-top: 0.9rem;
  padding-top: 0.9rem;
  border-top: 1px solid var(--border);
}
.sheet > header {
  display: flex;
  flex-wrap: wrap;
  align-items: center;
  justify-content: space-between;
  gap: 0.5rem 2rem;
}
#date { font-size: 1.15rem }
p { margin: 0 }

dl { display: flex; flex-wrap: wrap; gap: 0.3rem 1.4rem; margin: 0 }
dl > div { display: block }
dt { font-size: 0.75rem; font-weight: 400; color: var(--muted-foreground) }
dd { margin: 0; font-size: 1.15rem; font-weight: 600; font-variant-numeric: tabular-nums }
.own dd { color: var(--blend) }

.remark { padding: 0.45rem 0.8rem; border-radius: var(--radius); background: var(--warning-soft) }

.evidence-title { margin-top: 0.4rem }
.evidence { display: flex; gap: 2px }
.evidence span { flex: 1; min-width: 0; max-width: 1.6rem; height: 1.3rem; border-radius: 3px }
.tally { display: flex; flex-wrap: wrap; gap: 0 1.1rem; margin: 0; padding: 0; font-size: 0.8rem }
.tally li { display: flex; align-items: center; gap: 0.35rem; margin: 0 }
.tally span { width: 0.75rem; height: 0.75rem; border-radius: 2px }

.reading-arrived { background: color-mix(in srgb, var(--blend) 70%, var(--card)) }
.reading-late { border: 2px solid var(--warning-mark); background: var(--warning-soft) }
.reading-lost { border: 2px dotted var(--destructive) }
.reading-future { background: var(--accent) }
