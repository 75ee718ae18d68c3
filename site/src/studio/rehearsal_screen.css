#rehearsal { scroll-margin-top: 8rem }
.recap { padding-block: 1.75rem }
.offer { display: grid; gap: 0.4rem }
.option { width: 100% }
li { flex-wrap: nowrap }
