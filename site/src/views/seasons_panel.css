.seasons { display: grid; grid-template-columns: 1fr 1fr; gap: 0.8rem; margin-block: 0.9rem 0.6rem }
.season { padding: 0.7rem 0.9rem; border: 1px solid var(--border); border-radius: 10px }
.season header {
  display: flex;
  flex-wrap: wrap;
  align-items: center;
  gap: 0.3rem 0.6rem;
  margin-bottom: 0.5rem;
}
.season .note { margin: 0 }
.end { margin-inline-start: auto }

.emblem {
  display: grid;
  place-content: center;
  width: 2.1rem;
  height: 2.1rem;
  border-radius: 50%;
  font-size: 1.1rem;
  color: var(--hue);
  background: color-mix(in srgb, var(--hue) 14%, transparent);
}
.winter { --hue: var(--cold) }
.spring { --hue: var(--success-mark) }
.summer { --hue: var(--warning-mark) }
.autumn { --hue: var(--warm) }

@media (width < 44rem) {
  .seasons { grid-template-columns: 1fr }
}
