.report { border-color: var(--marigold); background: var(--marigold-wash) }
.report p { margin: 0 }
