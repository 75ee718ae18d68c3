form { max-width: none }

/* A scene is longer than the window, so its buttons stay in reach. */
@media (min-width: 56rem) {
  footer { position: sticky; bottom: 0; padding-bottom: 1rem; background: var(--desk) }
}
