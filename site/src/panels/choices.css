.choices { --row-background: var(--card); flex: 1; min-height: 8rem; font-variant-numeric: tabular-nums }
.choices :global(:is(td, th)) { padding-inline: 0.35rem; white-space: nowrap }
.choices :global(td) { padding-block: 0.3rem }
.choices :global(tr:has([aria-current="true"])) { --row-background: #3a3014 }

button { display: block; padding: 0; text-align: left; cursor: pointer }
.name { display: block; font-weight: 600 }
[aria-current="true"] .name { color: var(--sun) }
small { display: block; color: var(--tone); font-size: 0.74rem; white-space: nowrap }
small.verdict-in_time { color: var(--muted-foreground) }

/* These are still tall enough for a finger, and let a phone show two whole rows. */
@media (pointer: coarse) {
  .choices :global(td) { height: 2.9rem; padding-block: 0 }
  .choices :global(th) { height: 2.2rem; padding-block: 0 }
  .choices :global(th button) { min-height: 2.2rem }
}
