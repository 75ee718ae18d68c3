.recap { padding-block: 1.75rem }
.current { animation: arrive 0.5s ease-out }

form { gap: 1.25rem; margin: 0; max-width: none }
fieldset { display: grid; gap: 0.6rem; margin: 0; padding: 0; border: 0 }
legend { width: 100%; margin-bottom: 1rem; padding-top: 1.75rem; border-top: 1px solid var(--border); text-align: center }
footer { display: flex; align-items: center; justify-content: space-between; padding: 0; border: 0 }

.pause { gap: 1rem; justify-items: center; text-align: center }
.pause > :global(svg) { width: 2rem; height: 2rem; color: var(--primary-text) }
.pause > * { margin: 0 }
.pause h2 { font-size: 1.6rem; font-weight: 400 }
.pause p { max-width: 28rem; color: var(--muted-foreground) }

@keyframes arrive {
  from { opacity: 0.3; translate: 0 0.5rem }
}

@media (prefers-reduced-motion) {
  .current { animation: none }
}
