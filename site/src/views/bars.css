.bars { display: grid; gap: 0.1rem; margin: 0; padding: 0; font-size: 0.85rem }
li { display: grid; grid-template-columns: 8rem 1fr 2.9rem; align-items: center; margin: 0 }
strong { text-align: end; font-weight: 500; font-variant-numeric: tabular-nums }
.own, .own strong { font-weight: 700; color: var(--blend) }
.track > span {
  display: block;
  height: 0.65rem;
  border-radius: 0 4px 4px 0;
  background: var(--tone);
  print-color-adjust: exact;
}
