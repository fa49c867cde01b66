.year { height: 5rem }
.forecasts { height: 11rem }

.too-warm { --tone: var(--warm) }
.too-cold { --tone: var(--cold) }
.side { position: absolute; left: 50%; translate: -50% 0; font-size: 0.7rem; color: var(--tone) }
.side.too-warm { top: 0.1rem }
.side.too-cold { bottom: 0.1rem }
.faint { opacity: 0.6 }

.month { background: color-mix(in srgb, var(--blend) 8%, transparent) }
.chosen { background: color-mix(in srgb, var(--blend) 16%, transparent) }
.year .chosen { background: var(--blend); opacity: 0.5 }
.unscored, .left-out::before {
  background: repeating-linear-gradient(135deg, var(--accent) 0 3px, transparent 0 6px);
}

.picker { position: absolute; inset: 0; cursor: pointer; touch-action: pan-y }

.key::before { content: ""; width: 1rem; height: 0.8rem }
.reading::before { width: 7px; height: 7px; border-radius: 50%; background: var(--foreground) }
.blended::before { height: 3px; background: var(--blend) }

@media (width < 40rem) {
  .year { font-size: 0.62rem }
}
