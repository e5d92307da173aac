.person { display: grid; min-width: 0; padding-block: .15rem; line-height: 1.3; white-space: normal; overflow-wrap: anywhere }
.email { color: var(--muted-foreground); font-weight: 400 }
