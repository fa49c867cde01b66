@import "stet/look";

@palette { color: #4338ca; gray: cool }

:root {
  --font-heading: "Iowan Old Style", Charter, Georgia, "Liberation Serif", serif;
  --radius: 8px;
  --background: var(--card);
  --paper: light-dark(#eef1f6, #0e1119);
  --blend: light-dark(#4338ca, #a5a8ff);
  --warm: light-dark(#d6452f, #f4826c);
  --cold: light-dark(#2672bd, #6cb0ee);
}

html, body { background: var(--paper) }

/* Whatever stands for a model or an entrant takes its color from --tone. */
.model-atlas { --tone: light-dark(#2589d8, #52aaf0) }
.model-boreal { --tone: light-dark(#0f9d94, #35c4b9) }
.model-cirrus { --tone: light-dark(#d44f97, #ee7db9) }
.model-dynamo { --tone: light-dark(#e27a12, #f5a04a) }
.model-elder { --tone: light-dark(#75951a, #a3c443) }
.tone-blend { --tone: var(--blend) }
.tone-average { --tone: light-dark(#66708a, #98a2ba) }
.tone-persistence { --tone: light-dark(#b4bbcb, #545d72) }
.tone-observed { --tone: var(--foreground) }
.tone-tuning { --tone: light-dark(#8490ab, #7d88a3) }
.tone-neither { --tone: light-dark(#e0a514, #f5c542) }
.tone-test { --tone: var(--blend) }

.masthead, .desk { max-width: 88rem; margin-inline: auto; padding-inline: 1.25rem }

.desk {
  display: grid;
  grid-template: "mixer score" auto "mixer study" 1fr / 24rem minmax(0, 1fr);
  align-items: start;
  gap: 1rem;
  padding-block: 0 2rem;
}
.mixer { grid-area: mixer }
.scoreboard { grid-area: score }
.study { grid-area: study }

.panel {
  padding: 1rem 1.25rem;
  border: 1px solid var(--border);
  border-radius: 12px;
  background: var(--card);
}
h2 { font-size: 1.15rem }
h3 { margin: 0; font: 600 0.9rem var(--font-sans) }
.intro { display: flex; align-items: start; justify-content: space-between; gap: 0.5rem 1.5rem }
.intro p { max-width: 44rem; margin-top: 0.25rem }
.intro .segmented { flex: none }
.note { font-size: 0.78rem; line-height: 1.4; color: var(--muted-foreground) }

/* There's room here for each lock to sit beside its share. */
@media (width >= 80rem) {
  .desk { grid-template-columns: 27.3rem minmax(0, 1fr) }
}

@media (width < 64rem) {
  .masthead, .desk { padding-inline: 0.6rem }
  .desk { grid-template: "score" "mixer" "study" / minmax(0, 1fr); gap: 0.6rem }
  .panel { padding-inline: 0.9rem }
}

@media (width < 40rem) {
  .intro { flex-direction: column; margin-bottom: 1rem }
}
