.response-rate { color: var(--foreground); font-weight: 600 }
.download-warning { max-width: 21rem; margin: 0 }

.chart h2 { min-height: 2lh; font-size: 1rem }
.basis { margin: .25rem 0 0; color: var(--muted-foreground); font-size: .875rem }
.margin { margin: 0; font-size: .875rem; font-weight: 500 }
.chart dl { display: grid; grid-template-columns: 1fr; gap: .6rem; margin: .75rem 0 0 }
.chart dl > div { display: block }
.chart dt { color: inherit; font-size: .9rem; font-weight: 400 }
.chart dd { display: grid; grid-template-columns: 1fr 3rem 2.5rem; align-items: center; margin: 0; font-size: .875rem; text-align: end }
.chart small { color: var(--muted-foreground) }

.at-once { --bar: var(--primary) }
.on-return { --bar: var(--marigold) }
.track { height: .6rem; border-radius: 1rem; background: var(--muted) }
.bar { display: block; height: 100%; border-radius: inherit; background: var(--bar, var(--primary)); print-color-adjust: exact }
.key::before, .margin:is(.at-once, .on-return)::before { content: ""; display: inline-block; width: .7rem; height: .7rem; margin-inline-end: .4rem; border-radius: 50%; background: var(--bar) }

figure { margin: 0; padding-inline-start: 1rem; border-inline-start: 3px solid var(--marigold) }
blockquote { margin: 0; padding: 0; border: 0; color: inherit; overflow-wrap: anywhere }
figcaption { font-size: .875rem }
