.tools {
  display: grid;
  grid-template-columns: repeat(3, 1fr);
  gap: 0.5rem 0.6rem;
  padding-top: 0.7rem;
  border-top: 1px solid var(--border);
}

.heading {
  display: flex;
  grid-column: 1 / -1;
  align-items: center;
  gap: 0.3rem;
}

h3 { flex: 1 }

.stepper {
  display: grid;
  grid-template-columns: 1fr 1fr;
  gap: 0.2rem;
}

.stepper button { min-width: 0; padding-inline: 0 }

small {
  grid-column: 1 / -1;
  color: var(--muted-foreground);
  font-size: 0.76rem;
  text-align: center;
}
