header { display: flex; align-items: center; gap: 0.1rem }
header div { flex: 1; min-width: 0 }
h2 { margin: 0; font-size: 1.1rem; line-height: 1.15 }
p { margin: 0 }

b {
  flex: none;
  width: 2.2rem;
  margin-right: 0.55rem;
  border-radius: 7px;
  color: #0d1424;
  line-height: 1.8rem;
  text-align: center;
}

#gear, #call, #way-back, .hint { color: var(--muted-foreground); font-size: 0.78rem }

/* A fixed height keeps the table still when an order changes these words. */
#doing { flex: none; height: 4.3rem; padding: 0.45rem 0.7rem; border-radius: 8px; background: var(--muted); font-size: 0.88rem; line-height: 1.28; align-content: center }
#doing span { color: var(--tone) }

.offer { display: flex; flex: none; align-items: center; gap: 0.6rem; min-height: 2.2rem; line-height: 1.2 }
.offer button { flex: none; min-width: 9em }

@media (max-width: 900px), (max-height: 620px) {
  h2 { font-size: 1rem }
  #doing { height: 3.4rem; padding-block: 0; font-size: 0.82rem }
  .hint { display: none }
}

/* On a narrow phone, words that wrapped would push the table's rows off the screen. */
@media (max-width: 384px) {
  h2 { font-size: min(1rem, 4.2vw) }
  b { width: 1.8rem; margin-right: 0.3rem }
  header button { width: 2rem }
  #gear, #call, #way-back { font-size: min(0.78rem, 3.5vw) }
}
