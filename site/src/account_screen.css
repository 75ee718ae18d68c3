.card { max-width: none }
