/* It stays in view with the main buttons, on a row of its own above them. */
.answer {
  display: flex;
  flex-basis: 100%;
  order: -1;
  align-items: center;
  gap: 0.6rem;
  padding: 0.5rem 0.6rem 0.5rem 0.8rem;
  border-radius: var(--radius);
  background: #37306e;
  box-shadow: inset 0 0 0 1px var(--step);
}

p { flex: 1; margin: 0; font-size: 0.9rem; line-height: 1.4 }

.answer button {
  min-height: 2.5rem;
  background: var(--step);
  color: var(--on-step);
  font-weight: 700;
}
