form {
  display: grid;
  grid-template-columns: minmax(0, 1fr) auto;
  gap: 0.3rem 0.5rem;
  max-width: none;
}
form > * { margin: 0 }
p { grid-column: 1 / -1; font-size: 0.8rem; color: var(--destructive); overflow-wrap: anywhere }
