.postcard { flex: none; margin: 0; padding: 0.55rem; border-radius: 4px; background: #f4efe2; color: #262233 }
.postcard button { display: block; width: 100%; padding: 0; cursor: zoom-in }
.print { display: block; width: 100%; height: auto; background: #090a24 }

figcaption { display: grid; gap: 0.25rem; margin: 0; padding: 0.55rem 0.2rem 0.1rem; color: inherit }
q { font-family: var(--font-heading); font-size: 1.12rem; font-style: italic; line-height: 1.2 }
p { margin: 0; color: #5c566b; font-size: 0.78rem; line-height: 1.3 }
.account { color: inherit; font-weight: 600 }

.seconds { display: flex; height: 7px; margin-top: 0.15rem; overflow: hidden; border-radius: 4px }
.fate-seen { background: #f0a500 }
.fate-clouded { background: #9aa3b5 }
.fate-unready { background: #e5533d }

.enlargement { width: min(94vw, calc((100dvh - 16rem) * 1.5), 75rem); min-width: min(94vw, 22rem); max-width: none; padding: 0.75rem }
footer { display: flex; justify-content: end; gap: 0.5rem; margin-top: 0.75rem }
