header { display: grid; gap: 0.4rem; margin: 0.75rem 0; text-align: center; overflow-wrap: anywhere }
header > *, .about > * { margin: 0 }
h1 { font-size: clamp(2rem, 7vw, 2.75rem); font-weight: 400; line-height: 1.1 }

.books { display: grid; grid-template-columns: minmax(0, 1fr); gap: 1.25rem; margin: 0; padding: 0; list-style: none }

/* Each book stands on a board of its own. */
.volume {
  display: grid;
  grid-template-columns: auto minmax(0, 1fr) auto;
  gap: 0 clamp(1rem, 4vw, 1.75rem);
  align-items: center;
  margin: 0;
  padding: 1.25rem clamp(1rem, 4vw, 2rem) 0;
  border: 1px solid var(--border);
  border-bottom: 0.5rem solid var(--wood);
  border-radius: 3px;
  background: var(--paper);
  box-shadow: 0 0.75rem 1.25rem -0.75rem #3b241466;
}

.cloth {
  display: grid;
  gap: 0.3rem;
  place-content: center;
  justify-items: center;
  align-self: end;
  width: clamp(4.75rem, 18vw, 5.75rem);
  aspect-ratio: 5 / 7;
  border-radius: 2px 6px 3px 1px;
  outline: 1px solid #d9b87266;
  outline-offset: -0.55rem;
  background: linear-gradient(90deg, #0005, #fff1 0.2rem, #0003 0.3rem, transparent 0.5rem), #5a1f28;
  box-shadow: 0.3rem 0 0.5rem -0.25rem #2a0c1088;
  color: #e2c283;
  font: 1.7rem/1 var(--font-book);
  text-decoration: none;
}

.about { display: grid; gap: 0.3rem; padding-bottom: 1.25rem; overflow-wrap: anywhere }
h2 { font-size: 1.5rem; font-weight: 400 }
h2 a { color: inherit; text-decoration: none }
h2 a:hover { text-decoration: underline }
.extent { font: 1.1rem/1.35 var(--font-book) }
.standing { display: flex; gap: 0.45rem; color: var(--muted-foreground) }
.standing :global(svg) { flex: none; margin-top: 0.15rem }
.to-read { color: var(--primary-text); font-weight: 500 }
.button { margin-bottom: 1.25rem }

@media (max-width: 36rem) {
  .volume { grid-template-columns: auto minmax(0, 1fr) }
  .volume:has(.button) .cloth { grid-row: span 2 }
  .volume:has(.button) .about { padding-bottom: 0.75rem }
  .button { justify-self: start }
}
