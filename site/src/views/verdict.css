.verdict { display: flex; flex-direction: column; gap: 0.9rem; min-width: 0; padding: 1.25rem 1.5rem }

.changes { display: flex; flex-wrap: wrap; gap: 0.3rem; margin: 0; padding: 0; list-style: none }
.changes li {
  margin: 0;
  padding: 0.1rem 0.6rem;
  border-radius: 1rem;
  background: var(--new-soft);
  font-size: 0.8rem;
  font-weight: 550;
}
.changes .plain-chip { background: var(--paper) }

.answer { flex: 1 }
h2 { margin: 0 0 0.5rem; font-size: clamp(1.5rem, 2.4vw, 2.2rem); line-height: 1.12 }
.problem { color: var(--slow) }
.answer :global(.due) { margin-top: 0.7rem }
.answer p.hiring { margin-top: 0.6rem; color: var(--slow); font-weight: 550 }
.answer p { margin: 0 0 0.25rem; color: var(--muted-foreground); font-size: 1.02rem }

.figures {
  display: grid;
  grid-template-columns: repeat(4, auto);
  gap: 0.5rem 0.75rem;
  margin: 0;
  padding-top: 0.9rem;
  border-top: 1px dashed var(--bar);
}
.figures > div { min-height: 4.3rem }
dt { color: var(--muted-foreground); font-size: 0.78rem; font-weight: 400 }
dd { margin: 0; font-variant-numeric: tabular-nums }
.amount { font-size: 1.55rem; font-weight: 650; line-height: 1.25; letter-spacing: -0.01em }
.was { display: flex; align-items: center; gap: 0.15rem; color: var(--slow); font-size: 0.8rem }
.was.better { color: var(--good) }

.remedy { height: auto; margin-top: 0.6rem; white-space: normal }

@media (width <= 30rem) {
  .verdict { padding: 1rem }
  .figures { grid-template-columns: 1fr 1fr }
}
