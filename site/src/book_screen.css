.pages { gap: 2rem }
.number-of-book { margin: 0; font-size: 1rem; letter-spacing: 0.2em; text-transform: uppercase }
.dedication { font-size: 1.2rem; font-style: italic }
.undecided { color: var(--muted-foreground); font: italic 1.1rem var(--font-book); text-align: center }
.onward { justify-self: center }

aside, section { display: grid; gap: 0.75rem }
ol { margin: 0; padding-inline-start: 1.9rem; color: var(--muted-foreground); font: 1.05rem/1.35 var(--font-book) }
li { margin: 0; padding-block: 0.25rem; overflow-wrap: anywhere }
li a { color: var(--foreground); text-decoration: none }
li a:hover { text-decoration: underline }

/* With no margin to be in, the contents follow the cover. */
@media screen and (max-width: 72rem) {
  .pages { display: contents }
  .pages > :global(.shelf-bar) { order: -3 }
  .pages > :global(.cover) { order: -2 }
  aside { order: -1 }
}

@media print {
  .desk, .pages { display: block }
  aside, .onward { display: none }
}
