.picker { display: grid; grid-template-columns: minmax(0, 1fr); gap: 0.35rem; align-content: start }
.picker > span { font-weight: 500 }
.picker :global(input) { min-width: 9rem }
