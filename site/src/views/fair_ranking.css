.fair-ranking { margin-block: 0.3rem 0.6rem }
.fair-ranking :global(tr:has(.current)) { --row-background: var(--selected) }

.figures { display: flex; justify-content: end; column-gap: 0.4rem }
.gain { min-width: 4.4em }
.deciding { font-weight: 600 }

@media (width < 40rem) {
  .figures { flex-direction: column }
}
