.fair-ranking { margin-block: 0.3rem 0.6rem }
.fair-ranking :global(tr:has(.current)) { --row-background: var(--selected) }

.error-and-gain { display: flex; justify-content: end; column-gap: 0.4rem }
.error-and-gain :global(.gain) { min-width: 4.4em }
.deciding { font-weight: 600 }

@media (width < 40rem) {
  .error-and-gain { flex-direction: column }
}
