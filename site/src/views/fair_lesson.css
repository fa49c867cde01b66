.lesson { display: flex; flex-wrap: wrap; align-items: start; gap: 0.8rem 1.5rem; margin-top: 0.5rem }
.lesson > div:first-child { flex: 99 1 22rem; min-width: 0 }
.by-month { flex: 1 1 16rem; font-size: 0.8rem }
.by-month :global(:is(th, td)) { height: auto; padding-block: 0.2rem }
.by-month :global(tr:has([aria-current="true"])) { --row-background: var(--selected); font-weight: 600 }

.gains { height: 14rem }
.gains .tone-tuning .trace { stroke-dasharray: 5 5 }
.chosen { background: color-mix(in srgb, var(--blend) 10%, transparent) }
.zero { position: absolute; inset-inline: 0; border-top: 1px solid }
.zero > span { position: absolute; top: 0.2rem; right: 0 }

.lines { margin-bottom: 0.4rem; font-weight: 600 }
.lines span::before { content: ""; width: 1rem; border-top: 2px solid var(--tone) }
.lines .tone-tuning::before { border-top-style: dashed }

@media (width < 40rem) {
  .gains { font-size: 0.62rem }
}
