.group {
  display: grid;
  grid-template-columns: minmax(0, 1fr) minmax(0, 1.15fr);
  gap: 0.7rem;
  padding: 0.9rem;
  border: 1px solid var(--border);
  border-radius: 12px;
  background: var(--card);
}
.group label { margin: 0 }
.group :global(input), .group select { width: 100%; min-width: 0 }
.group h2 { margin: 0; font-size: 1.05rem }
.whole { grid-column: 1 / -1 }

.optional-date { display: grid; grid-template-columns: minmax(0, 1fr) 6.5rem; align-items: end; gap: 0.4rem; outline: none }
.optional-date .hint { display: flex; align-items: center; min-height: 2.25rem; padding-left: 0.3rem; line-height: 1.2 }

.breaks, .learning { display: grid; justify-items: start; gap: 0.4rem; outline: none }
.break, .learning-day { display: grid; grid-template-columns: 1fr 4rem auto auto; align-items: center; gap: 0.4rem; width: 100% }

.strip { display: flex; height: 0.6rem; margin-bottom: 0.35rem; overflow: hidden; border-radius: 1rem }
.working { background: var(--bar) }
.resting { background: var(--border) }
.overtime { background: repeating-linear-gradient(135deg, var(--slow) 0 3px, transparent 3px 6px) }

.timing { margin: 0; padding: 0 0.9rem }
