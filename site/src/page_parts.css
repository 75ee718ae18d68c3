.paper {
  display: grid;
  grid-template-columns: minmax(0, 1fr);
  gap: 2rem;
  padding: clamp(1.5rem, 5vw, 3.5rem) clamp(1.1rem, 6vw, 4rem);
  border: 1px solid var(--border);
  border-radius: 3px;
  background: var(--paper);
  box-shadow: 0 0.75rem 1.5rem -1rem #3b241440;
  overflow-wrap: anywhere;
  scroll-margin-top: 5rem;
}

header, header > *, .made-choice, .label { margin: 0 }
header { display: grid; gap: 0.5rem; justify-items: center; text-align: center }
header h2 { font-size: clamp(1.7rem, 5vw, 2.2rem); font-weight: 400; line-height: 1.15 }
.byline { color: var(--muted-foreground); font: italic 1.05rem var(--font-book) }

.scene-text :global(p:first-child::first-letter) {
  initial-letter: 2;
  margin-inline-end: 0.45rem;
  color: var(--primary-text);
}

.made-choice { display: grid; gap: 0.6rem }
.label { display: flex; gap: 0.6rem; color: var(--primary-text); font: italic 1.2rem/1.5 var(--font-book) }
.label :global(svg) { flex: none; margin-top: 0.35rem }

.the-end { display: flex; gap: 1.25rem; align-items: center; justify-content: center; margin: 0; color: var(--primary-text); font: italic 400 1.9rem var(--font-book) }
.the-end::before, .the-end::after { content: ""; flex: 0 1 4rem; border-top: 1px solid }

.so-far { display: grid; gap: 0.5rem; overflow-wrap: anywhere }
.so-far ul { margin: 0; padding: 0; list-style: none; font: 1.05rem/1.35 var(--font-book) }
.so-far li { margin: 0; padding-block: 0.55rem; border-top: 1px solid var(--border) }

@media print {
  .paper { display: block; padding: 0; border: 0; background: none; box-shadow: none; break-before: page }
  .paper header { margin-bottom: 2rem }
  .made-choice { margin-top: 1.5rem }
  .the-end { margin-top: 3rem; break-before: avoid }
}
