.filters { flex: none }
select { width: auto }
.leaderboard { margin-block: 0.8rem }
.leaderboard :global(tr:has(.current)) { --row-background: var(--selected) }

/* A row that's scrolled to has to clear the toast that says it was saved. */
.leaderboard :global(.entrant) { scroll-margin-block: 2rem 12rem }

.shares { width: clamp(6.5rem, 11vw, 11.5rem) }
.actions { display: flex; justify-content: end; gap: 0.15rem }
.empty { margin-bottom: 0.8rem; padding: 1.2rem }
