/* It lines up with the words of its choice. */
.choice-mark { padding: 0.3rem 1rem 0.2rem calc(2.8rem + 1px); color: var(--muted-foreground); font-size: 0.85rem }
.mark { margin: 0 }

@media print {
  .choice-mark { display: none }
}
