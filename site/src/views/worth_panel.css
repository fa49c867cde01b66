#moral { min-height: 3.6em }

.curves { --plot-end: 5.2rem; height: 15.5rem }
.curves :global(.trace) { clip-path: inset(0 -1rem -1rem) }
.curve-name { translate: 0.5rem -50%; color: var(--foreground) }

.better {
  position: absolute;
  inset: auto 0 0;
  display: flex;
  align-items: end;
  justify-content: end;
  overflow: hidden;
  border-top: 1px dashed var(--blend);
  background: color-mix(in srgb, var(--blend) 8%, transparent);
  color: var(--blend);
}
.better span { padding: 0.15rem 0.4rem }

.advice { margin-block: 0.8rem 0.5rem }
button { min-width: 5.4em; padding-inline: 0.3rem; font-size: 0.92em }
