.holidays { display: grid; gap: 0.7rem; outline: none }

.holiday { display: grid; grid-template-columns: repeat(2, minmax(0, 1fr)); gap: 0.4rem; margin: 0 }
.holiday + * { padding-top: 0.7rem; border-top: 1px solid var(--border) }
.holiday label { margin: 0 }
.holiday input { width: 100%; min-width: 0 }

.naming, .whole { grid-column: 1 / -1 }
.naming { display: flex; align-items: center; gap: 0.4rem }
.new button { justify-self: start }
