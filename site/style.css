@import "stet/look";

@palette { color: #ffc53d; gray: cool }

:root {
  --sun: #ffc53d;
  --sky: #5cb3ff;
  --font-size: 14px;
  --font-heading: "Iowan Old Style", Palatino, Georgia, "Liberation Serif", serif;
}

/* The page is always dark, like the inside of the shadow. */
html.dark {
  --background: #0b1120;
  --card: #131c31;
  --popover: #131c31;
  --muted: #1b2640;
  --secondary: #1b2640;
  --accent: #223052;
  --border: #243150;
}

.game {
  display: grid;
  grid-template: "bar bar" auto "map desk" minmax(0, 1fr) "strip strip" auto / minmax(0, 1fr) 24rem;
  height: 100dvh;
  min-height: 30rem;
}

.game > header { grid-area: bar }
.game > main { display: contents }
.game .chart { grid-area: map }
.game > nav { grid-area: strip }

.game aside {
  display: flex;
  flex-direction: column;
  grid-area: desk;
  gap: 0.7rem;
  padding: 0.85rem;
  overflow-y: auto;
  border-left: 1px solid var(--border);
  background: var(--card);
}

.game h2 { font-family: var(--font-heading) }
.toasts { --toasts-inset: 4.4rem 25rem auto auto }

@media (max-width: 900px) and (orientation: portrait), (max-width: 400px) {
  /* On a phone, the desk takes a little from the map to keep two rows of its table in view. */
  .game { grid-template: "bar" auto "map" minmax(0, 5fr) "strip" auto "desk" minmax(min(24rem, 42dvh), 5fr) / minmax(0, 1fr) }
  .game aside { gap: 0.35rem; padding: 0.45rem 0.85rem; border-left: 0 }
  .toasts { --toasts-inset: 6.5rem 0.5rem auto auto }
}

@media (max-width: 384px) {
  .game aside { padding-inline: 0.65rem }
}

/* How good a plan is, wherever it's shown. */
.verdict-in_time { --tone: #6ee7b7 }
.verdict-tight { --tone: #ffc53d }
.verdict-partly_late, .verdict-too_late, .verdict-full { --tone: #ff8a80 }
