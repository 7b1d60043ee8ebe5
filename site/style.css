@import "stet/look";

@palette { color: #ffc53d; gray: cool }

:root {
  --sun: #ffc53d;
  --sky: #5cb3ff;
  --font-size: 14px;
  --font-heading: "Iowan Old Style", Palatino, Georgia, "Liberation Serif", serif;
}

/* The page is always dark, like the inside of the shadow. */
html.dark {
  --background: #0b1120;
  --card: #131c31;
  --popover: #131c31;
  --muted: #1b2640;
  --secondary: #1b2640;
  --accent: #223052;
  --border: #243150;
}

.game {
  display: grid;
  grid-template-rows: auto minmax(0, 1fr) auto;
  height: 100dvh;
}

.game > main {
  display: grid;
  grid-template: minmax(0, 1fr) / minmax(0, 1fr) 24rem;
}

.game aside {
  display: flex;
  flex-direction: column;
  gap: 0.7rem;
  padding: 0.85rem;
  overflow-y: auto;
  border-left: 1px solid var(--border);
  background: var(--card);
}

h2 { font-family: var(--font-heading) }

.toasts { --toasts-inset: 4.4rem 25rem auto auto }

/* How good a plan is, wherever it's shown. */
.verdict-in_time { --tone: #6ee7b7 }
.verdict-tight { --tone: #ffc53d }
.verdict-partly_late, .verdict-too_late, .verdict-full { --tone: #ff8a80 }
