.learning { grid-column: 1 / -1; display: grid; justify-items: start; gap: 0.4rem; outline: none }
.learning-day { display: grid; grid-template-columns: 1fr 4rem auto auto; align-items: center; gap: 0.4rem; width: 100% }
