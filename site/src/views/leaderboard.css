select { width: auto }
.leaderboard { margin-block: 0.8rem }
.leaderboard :global(tr:has(.current)) { --row-background: var(--selected) }

.place {
  display: inline-grid;
  place-content: center;
  width: 1.7rem;
  height: 1.7rem;
  border-radius: 50%;
  background: var(--secondary);
  font-weight: 600;
}
.place.first { background: #f5c542; color: #3d2c00 }

.entrant { overflow-wrap: anywhere }
small { display: block; font-size: 0.75rem; color: var(--muted-foreground); white-space: normal }
.shares { width: 11.5rem }
.actions { display: flex; justify-content: end; gap: 0.15rem }
.empty { margin-bottom: 0.8rem; padding: 1.2rem }
