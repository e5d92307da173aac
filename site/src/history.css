.history { margin: 0; padding: 0; list-style: none }
li { position: relative; display: flex; gap: .5rem; align-items: start; margin: 0; padding: 0 0 1rem 1.5rem }
li:last-child { padding-bottom: 0 }
li > div { flex: 1; min-width: 0; overflow-wrap: anywhere }
small { display: block; color: var(--muted-foreground) }
q { display: block; font-size: .9rem; font-style: italic }

/* Each entry has a dot, and a line down to the next one. */
li::before { content: ""; position: absolute; top: .4rem; left: 0; box-sizing: border-box; width: 12px; height: 12px; border: 2px solid var(--input); border-radius: 50% }
li:not(:last-child)::after { content: ""; position: absolute; inset: 1.3rem auto -.25rem 5px; width: 2px; background: var(--border) }
li.milestone::before { border-color: var(--primary); background: var(--primary) }
