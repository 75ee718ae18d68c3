h1 { overflow-wrap: anywhere }
hgroup .row { column-gap: 1.25rem }

.choice {
  display: grid;
  grid-template-columns: minmax(0, 1fr) auto;
  gap: 0.5rem 1rem;
  align-items: baseline;
  margin: 0;
  padding-top: 1.5rem;
  border-top: 1px solid var(--border);
}

.choice > :global(*) { grid-column: 1 / -1; margin: 0 }
.choice > h3 { grid-column: 1; color: var(--primary-text); font: italic 1.2rem var(--font-book) }
.choice > .picks { grid-column: 2 }
