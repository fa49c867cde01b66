label { display: flex; flex: none; align-items: center; gap: 0.6rem }
select { width: auto }

section { margin-top: 1.1rem; padding-top: 0.9rem; border-top: 1px solid var(--border) }
h3 { margin-bottom: 0.3rem; font-size: 1rem }
.fitted { margin-block: 0.3rem 0.7rem }
