ul { margin: 0; padding: 0.3rem 0; list-style: none }
li { margin: 0 }
.wording { font-weight: 500 }
