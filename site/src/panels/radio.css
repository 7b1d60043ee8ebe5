section { display: flex; flex: 1; flex-direction: column; gap: 0.4rem; min-height: 6rem; padding-top: 0.6rem; border-top: 1px solid var(--border) }
header { display: flex; align-items: center; justify-content: space-between }
h3 { margin: 0; font-size: 0.95rem }
label { color: var(--muted-foreground); font-size: 0.8rem; font-weight: 400 }
.quiet { margin: 0; color: var(--muted-foreground); font-size: 0.8rem }

ol { display: grid; align-content: start; gap: 0.3rem; margin: 0; padding: 0; overflow-y: auto; list-style: none }
li { display: flex; align-items: baseline; gap: 0.6rem; margin: 0; font-size: 0.82rem; line-height: 1.3 }
li.trouble { color: #ff8a65 }
time { color: var(--muted-foreground); font-variant-numeric: tabular-nums }
button { padding: 0; text-align: left; cursor: pointer }
button:hover { text-decoration: underline }
