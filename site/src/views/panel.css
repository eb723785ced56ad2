.tally {
  display: flex;
  gap: 1.5rem;
  margin: 0;
}

.tally div { display: flex; align-items: baseline; gap: 0.4rem }
.tally dt { color: var(--muted-foreground); font-size: 0.82rem; white-space: nowrap }
.tally dd { margin: 0; color: var(--gold); font-size: 1.25rem; font-weight: 700 }

.caution { margin: 0.5rem 0 0 }
