.study { padding-top: 0.3rem }
.topic { padding-top: 1rem }

/* Every tab and every column stays in sight on a phone. */
@media (width < 40rem) {
  .study :global([role="tablist"]) { flex-wrap: wrap; row-gap: 0 }
  .topic :global(.tight) { font-size: 0.75rem }
  .topic :global(.tight :is(th, td)) { padding-inline: 0.15rem }
  .topic :global(.tight th), .topic :global(.tight th *) { font-size: 0.7rem; white-space: normal }
  .topic :global(.tight th svg) { display: none }
}
