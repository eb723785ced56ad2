.help { width: min(36rem, 100vw - 2rem) }
h2 { font: 700 1.6rem var(--font-heading) }
ol { display: grid; gap: 0.5rem; margin: 0 0 1rem; padding-inline-start: 1.3rem }
strong { color: var(--gold) }

/* It gets the focus, and would otherwise scroll the heading away on a small screen. */
button { position: sticky; bottom: -1.25rem; width: 100% }
