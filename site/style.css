@import "stet/look";

/* The build works out the page's colors from this one. `stet doc PAGE-PARTS.look` has the other settings, and the classes. */
@palette { color: #17607d; gray: warm }

:root {
  --radius: 10px;
  --font-size: 16px;

  /* Marigold marks what a volunteer should act on: who to ask for, and when to go. */
  --marigold: #f2a926;
  --on-marigold: #2b1a00;
  --marigold-wash: light-dark(#fff7e6, #2e2411);
}

.short-form { max-width: 28rem }

.sign-in { width: 100%; max-width: 24rem; margin-inline: auto }
.signed-out { visibility: hidden }
.sign-in-again { width: 26rem; border: 0; background: none; box-shadow: none }
.sign-in-again[open] { display: grid; gap: 1rem }
.sign-in-again > .row { order: -1 }
.sign-in-again::backdrop { background: var(--background) }
fieldset[name=code] { display: contents }

.tiles { display: grid; gap: 1rem; grid-template-columns: repeat(auto-fill, minmax(min(20rem, 100%), 1fr)) }
.eyebrow { display: block; color: var(--muted-foreground); font-size: .875rem; font-weight: 500 }
.fine-print { display: flex; gap: .5rem; color: var(--muted-foreground); font-size: .875rem }
.fine-print svg { flex: none; margin-top: .15em }

.actions { display: flex; flex-wrap: wrap; gap: .5rem }
.actions > :is(a, button) { flex: 1 1 auto; min-height: 2.75rem }

/* Radio buttons are drawn as tiles, which are easy to hit with a thumb. */
.choices { display: grid; gap: .5rem; min-width: 0 }
.choices label { display: flex; gap: .6rem; align-items: center; width: auto; padding: .65rem .75rem; border: 1px solid var(--border); border-radius: var(--radius); cursor: pointer }
.choices label:has(:checked) { border-color: var(--primary); background: color-mix(in oklab, var(--primary) 9%, transparent) }
.choices small { display: block; color: var(--muted-foreground) }
.choices.across { grid-template-columns: repeat(3, 1fr) }
.choices.across label { flex-direction: column; gap: .25rem; padding-inline: .25rem; text-align: center }
