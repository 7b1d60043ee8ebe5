header {
  display: flex;
  align-items: center;
  gap: 0.5rem 1.5rem;
  padding: 0.55rem 1rem;
  border-bottom: 1px solid var(--border);
}

p { margin: 0 }

.title, .controls { display: flex; align-items: center; gap: 0.75rem }
.title p { color: var(--muted-foreground); font-size: 0.78rem }
h1 { margin: 0; font-size: 1.15rem; line-height: 1.2; white-space: nowrap }

.corona {
  flex: none;
  width: 1.6rem;
  height: 1.6rem;
  border-radius: 50%;
  background: #000;
  box-shadow: 0 0 2px 1.5px #fff, 0 0 12px 3px #9cc4ff99, 5px -5px 5px -3px #ffe9ad;
}

.play { min-width: 6rem }

.timeline { flex: 1; min-width: 0 }
.timeline p { display: flex; align-items: baseline; justify-content: space-between; gap: 0.75rem }
time { font-size: 1.25rem; font-weight: 700; font-variant-numeric: tabular-nums; line-height: 1.3 }
#coming { overflow: hidden; color: var(--muted-foreground); font-size: 0.8rem; text-overflow: ellipsis; white-space: nowrap }

.rail { position: relative; height: 6px; margin-top: 2px; overflow: hidden; border-radius: 3px; background: #2b3852 }
.rail > * { position: absolute; inset-block: 0 }
.night { right: 0; background: linear-gradient(90deg, #2b3852, #7c5cff 25%, #7c5cff) }
.past { left: 0; background: var(--sun) }
.rail i { width: 3px; background: var(--background) }

.calls, .score { color: var(--muted-foreground); font-size: 0.75rem; text-align: right; white-space: nowrap }
.calls { min-width: 3.2rem }
.score { min-width: 5.5rem }
strong { display: block; color: var(--foreground); font-size: 1.4rem; font-variant-numeric: tabular-nums; line-height: 1.1 }
.score strong { color: var(--sun) }

@media (max-width: 1100px) {
  header { column-gap: 0.8rem }
}

/* The clock and its controls get a row of their own, after an empty one that breaks the line. */
@media (max-width: 1000px) {
  header { flex-wrap: wrap; gap: 0.175rem 0.6rem; padding: 0.4rem 0.6rem }
  header::after { content: ""; flex-basis: 100% }
  .title { flex: 1; gap: 0.6rem }
  .controls, .timeline { order: 1 }
  .controls { gap: 0.4rem }
  .controls .segmented button { padding-inline: 0.45rem }
  .play { min-width: 5.4rem; padding-inline: 0.5rem }
}

@media (max-width: 520px) {
  #coming, .corona { display: none }
  h1 { font-size: 1rem; white-space: normal }
  .timeline { min-width: auto }
}

@media (max-width: 384px) {
  header { column-gap: 0.4rem; padding-inline: 0.4rem }
  h1 { font-size: min(1rem, 4.4vw) }
  .title p { font-size: min(0.78rem, 3.4vw) }
  .calls, .score { min-width: 0; margin-left: 0.3rem; font-size: 0.7rem }
  .controls button { font-size: 0.875rem }
}
