/* The width is chosen so that all four rows of prints fit in the window's height. */
.album { width: min(96vw, max(calc((100dvh - 20rem) * 1.95), 46rem), 90rem); max-width: none; max-height: 96dvh; padding: 1rem }

header { display: flex; flex-wrap: wrap; align-items: center; justify-content: space-between; gap: 0.5rem 1.5rem; margin: 0 0 0.8rem }
header > div { flex: 1 1 20rem }
h2 { margin: 0; color: var(--sun); font-size: 1.8rem; line-height: 1.15 }
p { margin: 0; color: var(--muted-foreground) }
dl { display: flex; gap: 1.2rem; margin: 0 }
dt { color: var(--muted-foreground); font-size: 0.75rem }
dd { margin: 0; font-size: 1.1rem; font-weight: 700 }

.prints { display: grid; grid-template-columns: repeat(5, minmax(0, 1fr)); gap: 0.5rem; margin: 0 }
.print { display: block; padding: 4px; border-radius: 3px; background: #f4efe2; color: #262233; cursor: zoom-in; transition: scale 0.15s }
.print:hover { scale: 1.04 }
.picture { display: block; width: 100%; height: auto; background: #090a24 }
.line { display: flex; justify-content: space-between; gap: 0.4rem; padding: 3px 2px 0; font-size: 0.76rem; line-height: 1.3; white-space: nowrap }
.name { overflow: hidden; text-overflow: ellipsis }
.nothing { color: #6b6579; font-weight: 400 }

footer { display: flex; flex-wrap: wrap; justify-content: end; gap: 0.5rem; margin-top: 0.8rem }

@media (max-width: 640px) {
  .prints { grid-template-columns: repeat(2, minmax(0, 1fr)) }
  h2 { font-size: 1.45rem }
}
