.another-book { display: grid; gap: 0.5rem; justify-items: center; padding-block: 1rem; text-align: center }
.another-book small { max-width: 28rem; text-wrap: balance }

@media print {
  .another-book { display: none }
}
