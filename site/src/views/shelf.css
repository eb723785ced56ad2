nav {
  display: flex;
  flex-direction: column;
  gap: 2px;
  overflow: auto;
  scrollbar-width: thin;
}

a {
  display: grid;
  flex: none;
  grid-template-columns: 2.9rem 1fr;
  align-items: center;
  column-gap: 0.7rem;
  padding: 0.35rem 0.6rem;
  border-radius: 0.7rem;
  color: var(--foreground);
  line-height: 1.25;
  text-decoration: none;
  outline-offset: -2px;
}

a:hover { background: #ffffff0d }
a[aria-current] { background: #ffffff1c }

.name {
  overflow: hidden;
  text-overflow: ellipsis;
  white-space: nowrap;
}

@media (max-width: 1099px) {
  nav { flex-direction: row }

  a {
    grid-template-columns: 4.6rem;
    justify-items: center;
    padding: 0.35rem 0.2rem;
    font-size: 0.72rem;
  }

  a :global(.thumbnail) { width: 2.6rem }
  .name { max-width: 100% }
}
