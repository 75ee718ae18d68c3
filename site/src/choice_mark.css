/* It lines up with the words of its choice. */
.choice-mark { padding: 0.3rem 0 0.2rem 3.15rem; color: var(--muted-foreground); font-size: 0.85rem }
.mark { margin: 0 }

details { margin: 0; padding: 0; border: 0 }
summary { width: fit-content; gap: 0.4rem; padding-block: 0.35rem; color: inherit; font: inherit }

.reminder { display: grid; gap: 0.5rem; margin: 0.1rem 0 0.3rem; padding-inline-start: 0.8rem; border-inline-start: 2px solid var(--border) }
.reminder :global(.prose), .ends { font: 1rem/1.5 var(--font-book) }
.ends { margin: 0; color: var(--primary-text); font-style: italic }

@media print {
  .choice-mark { display: none }
}
