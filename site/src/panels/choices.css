.choices { --row-background: var(--card); container-type: inline-size; flex: 1; min-height: 8rem; font-variant-numeric: tabular-nums }
.choices :global(:is(td, th)) { padding-inline: 0.35rem; white-space: nowrap }
.choices :global(td) { padding-block: 0.3rem }
.choices :global(th button) { gap: 0.1rem }
.choices :global(th span) { flex: none }
.choices :global(tr:has([aria-current="true"])) { --row-background: #3a3014 }

button { display: block; padding: 0; text-align: left; cursor: pointer }
.name { display: block; font-weight: 600 }
[aria-current="true"] .name { color: var(--sun) }
small { display: block; color: var(--tone); font-size: 0.74rem; white-space: nowrap }
small.verdict-in_time { color: var(--muted-foreground) }

/* Where the columns' own widths won't fit, the figures close up and the names take the rest. */
@container (width < 352px) {
  .choices :global(table) { min-width: 0; font-size: 0.875rem }
  .choices :global(:is(td, th)) { padding-inline: 0.15rem }
  .choices :global(th) { width: 3.1rem; font-size: 0.75rem }
  .choices :global(th:first-child) { width: auto }
  .choices :global(th:last-child) { width: 3.45rem }
  .choices :global(th button) { margin-inline: 0; padding-inline: 0; font-size: inherit }
  small { white-space: normal }
}

/* These are still tall enough for a finger, and let a phone show two whole rows. */
@media (pointer: coarse) {
  .choices :global(td) { height: 2.9rem; padding-block: 0 }
  .choices :global(th) { height: 2.2rem; padding-block: 0 }
  .choices :global(th button) { min-height: 2.2rem }
}
