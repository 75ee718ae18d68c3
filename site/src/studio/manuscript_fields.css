.title { height: auto; padding-block: 0.4rem; font: 1.4rem var(--font-book) }
textarea { max-height: none; font: 1.1rem/1.6 var(--font-book) }
.body { min-height: 18rem }
.columns { --column-width: 14rem; --gap: 0.75rem }
.add-choice { align-self: stretch; width: 100%; min-height: 3rem; border: 1px dashed var(--input); background: none }
.clear { justify-self: start }
