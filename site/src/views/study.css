.study { padding-top: 0.3rem }
.topic { padding-top: 1rem }

/* Every tab and every column stays in sight, by wrapping wherever there's too little room. */
.study :global([role="tablist"]) { flex-wrap: wrap; row-gap: 0 }
.topic :global(.tight th), .topic :global(.tight th *) { white-space: normal }
.topic :global(.tight th button) { text-align: inherit; line-height: 1.2 }

/* The panel is at its narrowest on a phone, and again where it first goes beside the sliders. */
@media (64rem <= width < 70rem) {
  .study :global([role="tablist"]) { column-gap: 0.7rem }
  .topic :global(:is(th, td):not(:first-child, :last-child)) { padding-inline: 0.4rem }
}

@media (width < 40rem) {
  .topic :global(.tight) { font-size: 0.75rem }
  .topic :global(.tight :is(th, td)) { padding-inline: 0.15rem }
  .topic :global(.tight th), .topic :global(.tight th *) { font-size: 0.7rem }
  .topic :global(.tight th svg) { display: none }
}
