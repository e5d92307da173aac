.adults { display: grid; gap: .5rem; margin: 0; padding: 0; list-style: none; counter-reset: adult }
.adults li { display: grid; grid-template-columns: 1.75rem 1fr; gap: .75rem; align-items: center }
.adults li::before {
  counter-increment: adult;
  content: counter(adult);
  border-radius: 50%;
  background: var(--muted);
  font-size: .85rem;
  line-height: 1.75rem;
  text-align: center;
}

.drawn { border-color: var(--marigold); background: var(--marigold-wash) }
.drawn h2 strong { font-size: 2.5rem; line-height: 1.15; overflow-wrap: anywhere }

/* The adults look like slips of paper, of which one has been picked. */
.slips { display: flex; flex-wrap: wrap; gap: .5rem; margin: 0; padding: 0; list-style: none }
.slips li { margin: 0; padding: .25rem .75rem; border: 1px dashed var(--input); border-radius: 3px; color: var(--muted-foreground) }
.slips .chosen { border: 1px solid transparent; background: var(--marigold); color: var(--on-marigold); font-weight: 600; rotate: -3deg }

@media (prefers-reduced-motion: no-preference) { .chosen { animation: pick .6s ease-out } }
@keyframes pick { 0% { rotate: 0deg; background: transparent } 50% { translate: 0 -.5rem } }
