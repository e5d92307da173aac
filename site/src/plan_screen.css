.mine { --gap: .5rem; border-color: var(--marigold); background: var(--marigold-wash) }

.days { display: flex; gap: .5rem; padding: 2px; overflow-x: auto }
.days button { display: grid; flex: 1 0 6rem; justify-content: center; justify-items: center; gap: 0; padding: .5rem; border: 1px solid var(--border); border-radius: var(--radius); font-size: .85rem; white-space: nowrap }
.days strong { font-size: 1.4rem }
.days .quiet { color: var(--muted-foreground) }
.days .quiet strong { font-weight: 400 }
.days [aria-pressed=true] { border-color: var(--primary); background: var(--primary); color: var(--primary-foreground) }

.parts { display: grid; gap: 1rem }
@media (min-width: 48rem) { .parts { grid-template-columns: repeat(3, minmax(0, 1fr)) } }

/* Each part of the day has the color of its sky. */
.part { display: grid; gap: .5rem; align-content: start; padding: .75rem; border-radius: calc(var(--radius) + 4px) }
.morning { background: light-dark(#fdf0dc, #2d2416) }
.afternoon { background: light-dark(#e3f1f7, #15262e) }
.evening { background: light-dark(#eae7f6, #211e33) }
.part h2 { display: flex; gap: .5rem; align-items: center; padding: .25rem; font-size: 1rem }
.part h2 small { margin-inline-start: auto; font-weight: 400 }
.part p { padding-inline: .25rem }

.stop { display: grid; justify-items: start; padding: .75rem; border-radius: var(--radius); background: var(--card); color: inherit; text-decoration: none; overflow-wrap: anywhere }
.stop:hover { box-shadow: 0 0 0 2px var(--primary) }
.stop small { color: var(--muted-foreground) }
.stop q { font-size: .875rem; font-style: italic }
.stop .badge { margin-top: .4rem }
