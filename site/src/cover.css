.cover {
  display: grid;
  gap: 1.5rem;
  align-content: center;
  justify-items: center;
  width: 100%;
  max-width: 28rem;
  min-height: min(34rem, 60dvh);
  margin-inline: auto;
  padding: 3.5rem clamp(2rem, 7vw, 3.25rem);
  border-radius: 3px 10px 10px 3px;
  outline: 1px solid #d9b87266;
  outline-offset: -1.1rem;
  background: linear-gradient(90deg, #0005, #fff1 0.5rem, #0003 0.7rem, transparent 1rem), #5a1f28;
  box-shadow: 0 1.25rem 2.5rem -1rem #2a0c10aa;
  color: #f6ead7;
  font-family: var(--font-book);
  text-align: center;
  overflow-wrap: anywhere;
}

.cover > :global(svg) { width: 2rem; height: 2rem; color: #e2c283 }
.cover :global(button) { height: 2.6rem; padding-inline: 1.5rem; background: #e2c283; color: #3d1219; font-size: 1.1rem }
.cover :global(button:hover) { background: #efd6a3 }
.cover :global(.prose) { font-size: 1.05rem }
h1 { margin: 0; color: #e2c283; font-size: clamp(2rem, 7vw, 2.75rem); font-weight: 400; line-height: 1.1 }

@media print {
  .cover { min-height: 90vh; outline: 0; background: none; box-shadow: none; break-after: page }
  .cover, h1 { color: #000 }
}
