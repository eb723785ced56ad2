nav {
  display: flex;
  flex-direction: column;
  gap: 2px;
  overflow: auto;
  scrollbar-width: thin;
}

a {
  display: grid;
  flex: none;
  grid-template-columns: 2.9rem 1fr;
  align-items: center;
  column-gap: 0.7rem;
  padding: 0.35rem 0.6rem;
  border-radius: 0.7rem;
  color: var(--foreground);
  line-height: 1.25;
  text-decoration: none;
  outline-offset: -2px;
}

a:hover { background: #ffffff0d }
a[aria-current] { background: #ffffff1c }

.label { display: grid; min-width: 0 }
small { color: var(--muted-foreground); font-size: 0.85em; white-space: nowrap }
small.perfect { color: var(--gold) }

.name {
  overflow: hidden;
  text-overflow: ellipsis;
  white-space: nowrap;
}

@media (max-width: 1099px) {
  nav { flex-direction: row }

  a {
    grid-template-columns: 4.6rem;
    align-content: start;
    justify-items: center;
    padding: 0.35rem 0.2rem;
    font-size: 0.72rem;
  }

  a :global(.thumbnail) { width: 2.6rem }
  .label { max-width: 100%; text-align: center }
}
