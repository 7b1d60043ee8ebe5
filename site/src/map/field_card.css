#field-card {
  position: absolute;
  bottom: 0.6rem;
  z-index: 1;
  padding: 0.5rem 0.7rem;
  overflow: hidden;
  border: 1px solid var(--border);
  border-radius: 8px;
  background: #0b1120ee;
  box-shadow: 0 6px 20px #0008;
  color: var(--muted-foreground);
  font-size: 0.8rem;
}

#field-card.at-top { top: 0.6rem; bottom: auto }

p { margin: 0 }
.name { display: flex; align-items: baseline; justify-content: space-between; color: var(--sky) }
.name strong { color: var(--foreground); font-size: 0.92rem }
.advice { margin-top: 0.35rem; padding-top: 0.35rem; border-top: 1px solid var(--border); color: var(--tone) }

/* On a small map, the card would cover too much, so it shrinks to a banner. */
@media (max-width: 640px) {
  #field-card { padding: 0.25rem 0.5rem; font-size: 0.72rem }
  #field-card p:not(.name, .advice) { display: inline; margin-right: 0.4rem }
  .advice { display: none }
}
