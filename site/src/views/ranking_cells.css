.place {
  display: grid;
  flex: none;
  place-content: center;
  width: 1.7rem;
  height: 1.7rem;
  border-radius: 50%;
  background: var(--secondary);
  font-weight: 600;
}
.place.first { background: #f5c542; color: #3d2c00 }

.entrant { display: flex; align-items: center; gap: 0.6rem; overflow-wrap: anywhere }
small {
  display: block;
  font-size: 0.75rem;
  font-weight: 400;
  color: var(--muted-foreground);
  white-space: normal;
}
