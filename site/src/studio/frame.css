.studio { padding-top: 0.75rem }
nav { display: flex; margin-bottom: 1.5rem; gap: 1.5rem; overflow-x: auto; box-shadow: inset 0 -1px var(--border) }

a {
  padding-block: 0.7rem;
  border-bottom: 2px solid transparent;
  color: var(--muted-foreground);
  font-weight: 500;
  text-decoration: none;
  white-space: nowrap;
  outline-offset: -2px;
}

a:hover { color: var(--foreground) }
a[aria-current] { border-color: var(--primary-text); color: var(--foreground) }

@media (max-width: 40rem) {
  nav { gap: 1rem }
}
