.shelf-bar { display: flex; flex-wrap: wrap; gap: 0.5rem; align-items: center; justify-content: space-between }
.caption { padding-inline-start: 0.6rem }

.others {
  flex-basis: 100%;
  margin: 0;
  padding: 0.7rem 1rem;
  border-radius: var(--radius);
  background: color-mix(in srgb, var(--primary) 9%, transparent);
  font: 1.05rem/1.4 var(--font-book);
}

.others a { white-space: nowrap }

.another-book { display: grid; gap: 0.5rem; justify-items: center; padding-block: 1rem; text-align: center }
.another-book small { max-width: 28rem; text-wrap: balance }

@media print {
  .shelf-bar, .another-book { display: none }
}
