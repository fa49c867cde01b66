.filters { flex: none }
select { width: auto }
.leaderboard { margin-block: 0.8rem }
.leaderboard :global(tr:has(.current)) { --row-background: var(--selected) }

.place {
  display: grid;
  flex: none;
  place-content: center;
  width: 1.7rem;
  height: 1.7rem;
  border-radius: 50%;
  background: var(--secondary);
  font-weight: 600;
}
.place.first { background: #f5c542; color: #3d2c00 }

.entrant { display: flex; align-items: center; gap: 0.6rem; overflow-wrap: anywhere }
/* A row that's scrolled to has to clear the toast that says it was saved. */
.entrant { scroll-margin-block: 2rem 12rem }
small {
  display: block;
  font-size: 0.75rem;
  font-weight: 400;
  color: var(--muted-foreground);
  white-space: normal;
}
.shares { width: clamp(6.5rem, 11vw, 11.5rem) }
.actions { display: flex; justify-content: end; gap: 0.15rem }
.empty { margin-bottom: 0.8rem; padding: 1.2rem }
