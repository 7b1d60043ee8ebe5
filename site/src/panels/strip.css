nav {
  display: grid;
  grid-template-columns: repeat(20, minmax(3.9rem, 1fr));
  gap: 0.3rem;
  padding: 0.5rem;
  overflow-x: auto;
  border-top: 1px solid var(--border);
}

.tile {
  position: relative;
  display: block;
  min-width: 0;
  padding: 0;
  overflow: hidden;
  border-radius: 7px;
  background: var(--card);
  cursor: pointer;
}

.tile:hover { background: var(--accent) }
.tile[aria-pressed="true"] { outline: 2px solid white; outline-offset: 1px }

.badge-number {
  position: absolute;
  top: 0;
  left: 0;
  z-index: 1;
  min-width: 1.35rem;
  border-bottom-right-radius: 6px;
  color: #0d1424;
  font-size: 0.75rem;
  line-height: 1.15rem;
  text-align: center;
}

.face { display: block }

.held {
  position: absolute;
  top: 0;
  right: 0;
  padding-inline: 0.2rem;
  border-bottom-left-radius: 6px;
  background: white;
  color: #0d1424;
  font-size: 0.66rem;
  font-weight: 700;
  line-height: 1.15rem;
}

.window {
  position: relative;
  display: grid;
  place-items: center;
  height: clamp(3.2rem, 4.4vw, 5rem);
  overflow: hidden;
  transition: background-color 0.7s;
}

.odds { margin-top: 0.6rem; color: white; font-size: 1.1rem; font-weight: 700 }
.gear { position: absolute; bottom: 0; left: 0; height: 4px; background: #6ee7b7 }

.night { background: #090a24 }
.moon { width: 1.2rem; height: 1.2rem; border-radius: 50%; background: #3a4055; filter: blur(5px) }
.moon.seen { background: black; box-shadow: 0 0 2px 1.5px white, 0 0 12px 4px #9cc4ffaa; filter: none }

.caption {
  display: block;
  color: var(--muted-foreground);
  font-size: 0.72rem;
  line-height: 1.5rem;
  text-align: center;
  white-space: nowrap;
}

.caption.warning { background: var(--tone); color: #0d1424; font-weight: 700 }
.tally { color: var(--sun); font-size: 0.85rem; font-weight: 700; font-variant-numeric: tabular-nums }
.tally.nothing { color: var(--muted-foreground) }

.thumbnail { position: absolute; width: 100%; height: 100%; object-fit: cover; animation: develop 1.2s ease-out }

@keyframes develop { from { filter: brightness(5) saturate(0) } }
@media (prefers-reduced-motion) { .thumbnail { animation: none } }

/* On a small laptop, the tiles squeeze up so that all twenty stay in view. */
@media (min-width: 1100px) and (max-width: 1360px) {
  nav { grid-template-columns: repeat(20, minmax(0, 1fr)); gap: 0.2rem }
  .caption:not(.tally) { font-size: 0.66rem }
}
