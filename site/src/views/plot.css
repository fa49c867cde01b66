.plot {
  position: relative;
  margin: 1rem var(--plot-end, 0.6rem) 1.7rem 2.3rem;
  font-size: 0.75rem;
  line-height: 1.2;
  color: var(--muted-foreground);
  user-select: none;
}

.y-tick { position: absolute; inset-inline: 0; border-top: 1px solid var(--border) }
.y-tick > span { position: absolute; right: 100%; translate: -0.45rem -55% }
.x-tick { position: absolute; top: 100%; translate: -50% 0.45rem; white-space: nowrap }

svg {
  position: absolute;
  inset: 0;
  width: 100%;
  height: 100%;
  overflow: visible;
  pointer-events: none;
}
path {
  fill: none;
  stroke: var(--tone);
  stroke-linecap: round;
  stroke-linejoin: round;
  vector-effect: non-scaling-stroke;
}

:where(.pin) { position: absolute; translate: -50% -50%; white-space: nowrap; pointer-events: none }

.band { position: absolute; inset-block: 0; min-width: 2px }

.legend {
  display: flex;
  flex-wrap: wrap;
  justify-content: center;
  gap: 0 0.9rem;
  font-size: 0.75rem;
}
.legend > :global(span) { display: inline-flex; align-items: center; gap: 0.4em; font-weight: 600 }
