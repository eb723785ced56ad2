@import "stet/look";

@palette { color: #f0b04f }

:root {
  --font-heading: "Iowan Old Style", "Palatino Linotype", Palatino, Georgia, serif;
  --radius: 0.7rem;
  --jade: #1fa874;
  --hurt: #ff4d4d;
  --gold: #ffd27a;
  --step: #cfa8ff;
  --on-step: #1c1240;
  background: #121433;
}

/* The page is always at night, whatever the device prefers. */
.page.dark {
  --background: #181b3f;
  --card: #20244f;
  --popover: #20244f;
  --foreground: #f7efdd;
  --muted-foreground: #b4b4d4;
  --border: #ffffff24;
  --secondary: #343970;
  --accent: #343970;
  --muted: #2a2e5e;
}

[data-wood="pear"] { --wood: #9a5f38 }
[data-wood="cherry"] { --wood: #8e3b2e }
[data-wood="walnut"] { --wood: #58392a }
[data-wood="maple"] { --wood: #96713f }
[data-wood="jujube"] { --wood: #6c2a2c }
[data-wood="elm"] { --wood: #6f633c }
[data-wood="teak"] { --wood: #a3511f }
[data-wood="birch"] { --wood: #8a7563 }
[data-wood="plum"] { --wood: #643750 }
[data-wood="oak"] { --wood: #7b5420 }
[data-wood="yew"] { --wood: #a8553f }
[data-wood="ash"] { --wood: #585350 }

.page {
  display: grid;
  grid-template-columns: 15rem minmax(0, 1fr);
  height: 100dvh;
  overflow: hidden;
  color: var(--foreground);
  background: radial-gradient(ellipse at 46% 45%, #2b2f68, #181b3f 55%, #121433);
}

.sidebar {
  display: flex;
  flex-direction: column;
  gap: 1rem;
  min-height: 0;
  padding: 1.4rem 0.6rem 1rem 1rem;
}

.sidebar header { padding-inline: 0.6rem }
.sidebar h1 { margin: 0 }

.sidebar header p {
  margin-top: 0.3rem;
  color: var(--muted-foreground);
  font-size: 0.85rem;
  line-height: 1.35;
}

.sidebar footer { display: grid; gap: 0.3rem; margin-top: auto }
.sidebar footer [aria-current] { box-shadow: inset 0 0 0 1px var(--gold) }
.sidebar footer > * { justify-content: start }

h1 {
  color: var(--gold);
  font-size: 1.6rem;
  white-space: nowrap;
}

main {
  display: grid;
  grid-template-columns: minmax(0, 1fr) 21.5rem;
  min-height: 0;
}

/* The board has to fill its element exactly, so that the pointer's position can be scaled. */
.stage {
  display: grid;
  place-items: center;
  container-type: size;
}

.board {
  width: 100cqmin;
  overflow: visible;
  touch-action: none;
  user-select: none;
}

.board.over-handle { cursor: pointer }

/* Sections slide far off the board, and take clicks even once they've faded. They go behind these. */
.sidebar,
.panel {
  position: relative;
  z-index: 1;
}

/* The gaps between toasts are clear, so a click there is for whatever shows through. */
.toasts { pointer-events: none }
.toast { pointer-events: auto }

.panel {
  display: flex;
  flex-direction: column;
  gap: 0.85rem;
  min-height: 0;
  margin: 1rem 1rem 1rem 0;
  padding: 1.2rem;
  overflow-y: auto;
  border: 1px solid var(--border);
  border-radius: 1.1rem;
  background: #1d2149e6;
}

.panel h2 { font: 700 1.6rem var(--font-heading) }
.panel hgroup p { margin-top: 0.2rem; font-size: 0.9rem; line-height: 1.4 }

.panel h3 {
  color: var(--muted-foreground);
  font: 600 0.72rem var(--font-sans);
  letter-spacing: 0.06em;
  text-transform: uppercase;
}

/* What the page has to say just now. */
.message,
.caution {
  padding: 0.65rem 0.8rem;
  border-radius: var(--radius);
  background: #ffffff12;
  font-size: 0.9rem;
  line-height: 1.4;
}

.message[data-tone="good"] { background: #1fa87440 }
.message[data-tone="bad"] { background: #ff4d4d30 }

.message[data-tone="caution"],
.caution { background: #ffd27a1f; box-shadow: inset 0 0 0 1px var(--gold); color: var(--gold) }

.message strong { display: block; font-size: 1.05rem }

.toolbar { display: flex; align-items: center; gap: 0.25rem }

/* The main button stays in view when the panel is too tall for the window. */
.actions {
  position: sticky;
  bottom: 0;
  display: flex;
  flex-wrap: wrap;
  gap: 0.5rem;
  background: #1d2149;
  box-shadow: 0 0.25rem 0 0.5rem #1d2149;
}

.actions > :is(a, button) { flex: 1; min-height: 2.8rem; font-size: 1rem }

/* "Next cake" makes a third button, and they still have to share a row on a phone. */
.actions:has(> a) > :is(a, button) { padding-inline: 0.2rem; font-size: 0.85rem }

@media (max-width: 1099px) {
  .page { grid-template: auto minmax(0, 1fr) / minmax(0, 1fr) }

  .sidebar {
    display: grid;
    grid-template-columns: minmax(0, 1fr) auto;
    align-items: center;
    gap: 0.4rem;
    padding: 0.7rem 0.6rem 0;
  }

  .sidebar nav { grid-area: 2 / 1 / 3 / 3 }
  .sidebar footer { display: flex; margin: 0 }
  .sidebar header p { display: none }
  h1 { font-size: 1.3rem }
}

@media (max-width: 759px) {
  .page { display: block; height: auto; min-height: 100dvh; overflow: clip }
  .sidebar footer span { display: none }
  main { display: block }
  .stage { aspect-ratio: 1 }

  /* Asking scrolls the board clear of the longest answer, the buttons, and any caution. */
  main:has(.answer) .board { scroll-margin-bottom: 13.5rem }
  main:has(.answer):has(.caution) .board { scroll-margin-bottom: 20rem }

  .panel { margin: 0 0.6rem 0.6rem; padding: 1rem; overflow: visible }
  .panel .message, .panel > :has(.caution) { order: -1 }
  .actions { bottom: 0.6rem }
}
