.stripes { display: block; width: 100%; height: 0.75rem; shape-rendering: crispEdges }

.masthead {
  display: flex;
  flex-wrap: wrap;
  align-items: baseline;
  gap: 0 1rem;
  padding-block: 0.7rem 0.65rem;
}
h1 { font-size: 1.65rem }
p { margin-inline-end: auto; color: var(--muted-foreground) }
button { align-self: center }

@media (width < 40rem) {
  h1 { font-size: 1.45rem }
  button { margin-inline-start: -0.6rem }
}
