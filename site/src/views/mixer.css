.mixer > header { display: flex; align-items: baseline; gap: 0.35rem; margin-bottom: 0.7rem }
.mixer > header button { align-self: center }
h2 { white-space: nowrap }
.readout { margin-inline-end: auto; color: var(--blend); font-variant-numeric: tabular-nums }

.ranges, .channel { display: grid; grid-template-columns: 1fr 1fr; gap: 0.15rem 1.1rem }
.ranges { padding-bottom: 0.75rem; font-size: 0.85rem }
.ranges p { margin-bottom: 0.3rem }

.channel { padding: 0.5rem 0; border-top: 1px solid var(--border) }
.about { grid-column: 1 / -1; display: flex; justify-content: space-between; align-items: start }
.about small { display: block; color: var(--muted-foreground); line-height: 1.2 }
.alone { color: var(--muted-foreground); font-size: 0.8rem }
.correction {
  display: flex;
  align-items: center;
  gap: 0.45rem;
  font-size: 0.78rem;
  font-weight: 400;
  color: var(--muted-foreground);
  white-space: nowrap;
}
.correction input:checked { background-color: var(--tone) }

.slider { display: grid; grid-template-columns: 1fr 4rem; align-items: center; gap: 0.15rem }

/* The share is part of its lock's button, which makes a large target out of little room. */
.lock {
  display: flex;
  align-items: center;
  justify-content: space-between;
  gap: 0;
  min-height: 1.6rem;
  padding: 0 0.25rem;
  border-radius: 6px;
  font-size: 0.85rem;
  font-weight: 600;
  font-variant-numeric: tabular-nums;
  line-height: 1.2;
}
.lock :global(svg) { width: 0.9rem; height: 0.9rem; color: var(--muted-foreground) }
.lock:hover { background: var(--accent) }
.lock[aria-pressed="true"] { background: var(--foreground); color: var(--card); print-color-adjust: exact }
.lock[aria-pressed="true"] :global(svg) { color: inherit }

.slider input {
  appearance: none;
  width: 100%;
  min-width: 0;
  height: 1.6rem;
  min-height: 0;
  margin: 0;
  cursor: pointer;
  background: linear-gradient(to right, var(--tone) var(--filled), var(--accent) 0)
    center / 100% 5px no-repeat;
}
.slider input::-webkit-slider-runnable-track { height: auto; background: none }
.slider input::-webkit-slider-thumb {
  appearance: none;
  width: 1rem;
  height: 1rem;
  margin: 0;
  box-shadow: none;
  border: 3px solid var(--tone);
  border-radius: 50%;
  background: var(--card);
}
.slider input::-moz-range-thumb {
  box-sizing: border-box;
  box-shadow: none;
  width: 1rem;
  height: 1rem;
  border: 3px solid var(--tone);
  border-radius: 50%;
  background: var(--card);
}

.slider input:disabled { opacity: 1; cursor: not-allowed }
.slider input:disabled::-webkit-slider-thumb { border-radius: 3px; background: var(--tone) }
.slider input:disabled::-moz-range-thumb { border-radius: 3px; background: var(--tone) }

.slider input:focus-visible { outline: 2px solid var(--ring); border-radius: 4px }

.note { padding-block: 0.6rem 0.7rem; border-top: 1px solid var(--border) }

/* The sliders stay beside a long panel, and on a phone the error stays above the sliders. */
@media (width >= 64rem) and (height >= 43rem) {
  .mixer { position: sticky; top: 0.75rem }
}
@media (width < 64rem) {
  .mixer > header {
    position: sticky;
    top: 0;
    z-index: 1;
    margin-block: -0.5rem 0.2rem;
    padding-block: 0.5rem;
    background: var(--card);
  }
  .slider input { height: 2.1rem }
  .lock { min-height: 2.5rem }
}

/* In a narrow panel the padlock goes above the share, and takes none of the slider's length. */
@media (width < 30rem), (64rem <= width < 80rem) {
  .ranges, .channel { column-gap: 0.8rem }
  .slider { grid-template-columns: 1fr 2.5rem }
  .lock { flex-direction: column; justify-content: center; padding: 0 }
}
@media (64rem <= width < 80rem) {
  .lock { height: 2.1rem; margin-block: -0.1rem -0.4rem }
}
