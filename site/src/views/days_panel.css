.leads-label {
  align-self: center;
  padding-inline: 0.5rem;
  font-size: 0.8rem;
  color: var(--muted-foreground);
  white-space: nowrap;
}
.stepper { --gap: 0.35rem; margin-top: 2.1rem }
select { width: auto }
.jumps { --gap: 0.35rem }
