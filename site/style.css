@import "stet/look";

@palette { color: #ffc53d; gray: cool }

/* The page is always dark, like the inside of the shadow. */
:root {
  --sun: #ffc53d;
  --sky: #5cb3ff;
  --background: #0b1120;
  --card: #131c31;
  --popover: #131c31;
  --muted: #1b2640;
  --border: #243150;
  --font-size: 14px;
  --font-heading: "Iowan Old Style", Palatino, Georgia, "Liberation Serif", serif;
}

.game {
  display: grid;
  grid-template-rows: auto minmax(0, 1fr) auto;
  height: 100dvh;
}

.game > main {
  display: grid;
}
