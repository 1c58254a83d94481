.optional-date { grid-column: 1 / -1; display: grid; grid-template-columns: minmax(0, 1fr) 6.5rem; align-items: end; gap: 0.4rem; outline: none }
.optional-date label { margin: 0 }
.optional-date .hint { display: flex; align-items: center; min-height: 2.25rem; padding-left: 0.3rem; line-height: 1.2 }
