.report { border-color: var(--marigold); background: var(--marigold-wash) }
