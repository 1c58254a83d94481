label { margin: 0 }
select { width: 100%; min-width: 0 }

.day { grid-column: 1 / -1 }
.strip { display: flex; height: 0.6rem; margin-bottom: 0.35rem; overflow: hidden; border-radius: 1rem }
.working { background: var(--bar) }
.resting { background: var(--border) }
.overtime { background: repeating-linear-gradient(135deg, var(--slow) 0 3px, transparent 3px 6px) }
