form { align-content: start }
textarea { min-height: 8rem }
