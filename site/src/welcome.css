.welcome {
  display: grid;
  grid-template-columns: minmax(0, 28rem) minmax(0, 24rem);
  gap: 2rem 4rem;
  place-content: center;
  align-items: center;
  min-height: 100dvh;
  padding: 2rem 1rem;
}

@media (max-width: 52rem) {
  .welcome { grid-template-columns: minmax(0, 24rem) }
}
