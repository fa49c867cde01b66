.goals { display: grid; gap: 0.35rem; padding-top: 0.7rem; border-top: 1px solid var(--border) }
ol { display: flex; flex-wrap: wrap; gap: 0.3rem; margin: 0; padding: 0 }
li {
  display: flex;
  align-items: center;
  gap: 0.35rem;
  margin: 0;
  padding: 0.1rem 0.65rem 0.1rem 0.35rem;
  border-radius: 1rem;
  background: var(--secondary);
  color: var(--muted-foreground);
  font-size: 0.8rem;
  font-weight: 500;
  transition: background-color 0.3s, color 0.3s;
}
.met { background: var(--success-soft); color: var(--success) }
p { margin: 0; font-weight: 500; color: var(--blend) }

/* Every hint takes the same room, so that a slider below doesn't move while it's being dragged. */
@media (width < 64rem) {
  p { min-height: 2lh }
}
@media (width < 40rem) {
  p { min-height: 3lh }
}
