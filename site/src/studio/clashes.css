.theirs { padding: 0.5rem 0.75rem; border-radius: var(--radius); background: var(--secondary); font-size: 0.9rem; overflow-wrap: anywhere }
.theirs p, .theirs ul { margin: 0 }
.removed { display: grid; gap: 0.5rem }

/* Of the form's messages, only a question has buttons. */
:global(.picker:not(:has(.field-error button))) > .theirs,
:global(form:not(:has(.form-error button))) .removed { display: none }
