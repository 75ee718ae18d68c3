.changes { font: 1.1rem/1.6 var(--font-book) }
a[aria-current] { color: var(--foreground); font-weight: 600; text-decoration: none }
