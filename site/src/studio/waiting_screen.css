.situation .row { align-items: start }
.situation hgroup { display: grid; gap: 0 }
.notes { padding: 0; color: var(--muted-foreground); list-style: none }
.notes:empty { display: none }
details { margin-top: -0.75rem; padding: 0; border: 0 }
summary { width: fit-content; gap: 0.5rem; padding-block: 0.25rem }
details .notes { margin: 0 }

.common { display: grid; grid-template-columns: 1fr auto; gap: 0.2rem 1rem; color: inherit; text-decoration: none }
.common:hover > :first-child { text-decoration: underline }
.bar { grid-column: 1 / -1; height: 4px; border-radius: 2px; background: var(--primary-text) }
