.order {
  flex: 1;
  min-height: 6.5rem;
  overflow-y: auto;
  scrollbar-width: thin;
}

h3 { margin-bottom: 0.4rem }

.order :global(ul) { gap: 2px }

.order :global(li) {
  gap: 0;
  padding: 0 0.2rem;
  border: 1px solid transparent;
  background: none;
  box-shadow: none;
}

.order :global(li:has([aria-pressed="true"])) {
  border-color: #ffd27a80;
  background: #ffffff0d;
}

.section {
  display: flex;
  flex: 1;
  align-items: center;
  gap: 0.5rem;
  width: 100%;
  padding: 0.2rem 0.3rem;
  background: none;
}

.place {
  display: grid;
  flex: none;
  place-items: center;
  width: 1.55rem;
  height: 1.55rem;
  border: 1.5px solid #fff8e4;
  border-radius: 50%;
  background: var(--wood);
  color: #fff;
  font-size: 0.8rem;
  font-weight: 700;
}

.name { font-weight: 600 }

.stuck {
  padding: 0 0.35rem;
  border-radius: 1rem;
  background: var(--step);
  color: var(--on-step);
  font-size: 0.72rem;
  font-weight: 700;
}

.standing {
  margin-inline-start: auto;
  color: var(--muted-foreground);
  font-size: 0.8rem;
  white-space: nowrap;
}

.standing[data-tone="good"] { color: #8fdcb9 }
.standing[data-tone="bad"] { color: #ff9d94 }
.stuck + .standing { line-height: 1; text-align: end; white-space: normal }
