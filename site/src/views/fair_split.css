.timeline { position: relative; height: 1.3rem; margin-block: 1.9rem 1.8rem; font-size: 0.75rem }
svg { display: block; width: 100%; height: 100% }
path { fill: var(--tone); shape-rendering: crispEdges }

.cutoff { position: absolute; inset-block: -0.3rem; border-left: 2px solid; translate: -100% }
.cutoff > span { position: absolute; bottom: 100%; translate: -50%; font-weight: 600 }
.month { position: absolute; top: 100%; translate: -50% 0.25rem; color: var(--muted-foreground) }

.sides {
  display: flex;
  flex-wrap: wrap;
  gap: 0.3rem 1.5rem;
  margin: 0 0 0.5rem;
  padding: 0;
  list-style: none;
  font-size: 0.85rem;
}
.sides li { margin: 0; padding-inline-start: 0.45rem; border-inline-start: 0.4rem solid var(--tone) }

@media (width < 40rem) {
  .month { font-size: 0.62rem }
}
