.help { width: min(94vw, 44rem); max-width: none; padding: 1.5rem 1.5rem 0 }
ul { display: grid; gap: 0.6rem; padding: 0; list-style: none }
b { color: var(--sun) }

/* The button has a strip that's always in view. It gets the focus, so a small screen would
   otherwise open the help at its end. */
footer {
  position: sticky;
  bottom: 0;
  margin-inline: -1.5rem;
  padding: 0.7rem 1.5rem;
  border-top: 1px solid var(--border);
  background: var(--popover);
}
