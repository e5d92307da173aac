.interview { width: 100%; max-width: 40rem; margin-inline: auto }
.consent { border-color: var(--marigold); background: var(--marigold-wash) }
legend { margin-bottom: .75rem; font-size: 1.1rem; font-weight: 600 }
