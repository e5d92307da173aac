/* Only the lines scroll, so that Close stays in reach. */
.paste-result[open] { display: flex; flex-direction: column; gap: 1rem }
.paste-result > * { margin: 0 }
ol { min-height: 0; overflow-y: auto }
li { align-items: baseline }
li > small { flex: none; width: 4rem; color: var(--muted-foreground) }
li > div, li > div > small { white-space: normal; overflow-wrap: anywhere }
