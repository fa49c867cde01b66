.model-name { display: inline-flex; align-items: center; gap: 0.4em; font-weight: 600 }
.model-name::before {
  content: "";
  flex: none;
  width: 0.65em;
  height: 0.65em;
  border-radius: 50%;
  background: var(--tone);
}

.share-bar { display: flex; height: 0.5rem; border-radius: 3px; overflow: hidden }
.share-bar > span { background: var(--tone); print-color-adjust: exact }

.recipe { display: grid; gap: 3px }
.recipe small { font-size: 0.75rem; color: var(--muted-foreground); white-space: normal }
