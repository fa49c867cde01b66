.figures {
  display: grid;
  grid-template-columns: repeat(auto-fit, minmax(13.5rem, 1fr));
  gap: 1.5rem;
  margin-top: 1.1rem;
}
figure {
  display: grid;
  grid-row: span 3;
  grid-template-rows: subgrid;
  gap: 0.4rem;
  max-width: 24rem;
  margin: 0;
}

.matrix {
  display: grid;
  grid-template-columns: auto repeat(4, minmax(0, 1fr));
  gap: 3px;
  align-content: center;
  align-items: center;
  font-size: 0.8rem;
}
.column-name { font-size: 0.72rem; text-align: center; color: var(--muted-foreground) }
.cell {
  --hue: var(--warm);
  display: grid;
  place-content: center;
  aspect-ratio: 1;
  padding: 0;
  border-radius: 6px;
  background: color-mix(in srgb, var(--hue) var(--strength), var(--muted));
  color: var(--foreground);
  font-weight: 600;
}
.cell.opposed { --hue: var(--cold) }
.cell:hover { box-shadow: inset 0 0 0 1px var(--foreground) }
.cell[aria-pressed="true"] { box-shadow: inset 0 0 0 2.5px var(--foreground) }

.scatter {
  --shade: color-mix(in srgb, var(--cold) 13%, transparent);
  aspect-ratio: 1;
  background: conic-gradient(transparent 25%, var(--shade) 0 50%, transparent 0 75%, var(--shade) 0);
}
.cloud { opacity: 0.55 }
.x-name, .y-name { position: absolute; color: var(--foreground) }
.y-name { top: 0.25rem; left: 0.35rem }
.x-name { right: 0.35rem; bottom: 0.25rem }
.y-name::after { content: " ↑" }
.x-name::after { content: " →" }

.figures .triangle { aspect-ratio: 1; margin: 0; color: var(--foreground) }
.mixes { stroke-dasharray: 4 5 }
.above { translate: -50% -150% }
.below { translate: -50% 70% }
.beside { translate: 0.5rem -90%; font-weight: 600; color: var(--blend) }

.verdict {
  margin-top: 0.7rem;
  padding: 0.55rem 0.9rem;
  border-radius: var(--radius);
  background: var(--selected);
}
