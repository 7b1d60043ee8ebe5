.help { width: min(94vw, 44rem); max-width: none }
ul { display: grid; gap: 0.6rem; padding: 0; list-style: none }
b { color: var(--sun) }

/* The button gets the focus, so a small screen would otherwise open the help at its end. */
footer { position: sticky; bottom: 0; pointer-events: none }
footer button { pointer-events: auto; box-shadow: 0 0 0 8px var(--popover) }
