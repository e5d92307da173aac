main { display: grid; gap: 2rem 4rem; place-content: center; align-items: center; min-height: 100dvh; padding: 1.5rem; background: linear-gradient(#55b4d633, #f2a9261a) }
@media (min-width: 56rem) { main { grid-template-columns: minmax(0, 28rem) 24rem } }

h1 { font-size: clamp(2rem, 5vw, 3.25rem); line-height: 1.05 }
p { max-width: 28rem; font-size: 1.1rem }

.doors { display: flex; gap: .6rem }
.doors span { --door: #17708f; width: 2.75rem; height: 4.25rem; border-radius: 1.4rem 1.4rem 3px 3px; background: radial-gradient(circle at 78% 60%, white 2.5px, transparent 3.2px), var(--door) }
.doors .lit { --door: var(--marigold) }
