/* The heading stays in view, so that each move's effect on the output is seen at once. */
.heading {
  position: sticky;
  top: 0;
  z-index: 1;
  display: flex;
  flex-wrap: wrap;
  align-items: baseline;
  gap: 0.25rem 0.75rem;
  min-height: 3rem;
  margin-top: -0.5rem;
  padding: 0.5rem 0;
  background: var(--card);
}
.heading p { margin-right: auto }
h2 { margin: 0; font-size: 1.25rem }

.cards { display: grid; grid-template-columns: repeat(auto-fill, minmax(14rem, 1fr)); gap: 0.6rem }

.workstation { display: flex; flex-direction: column; padding: 0.6rem; border-radius: var(--radius); background: var(--paper) }
.workstation.slowest { background: var(--slow-soft) }
.workstation > header { display: flex; align-items: center; gap: 0.5rem; margin-bottom: 0.4rem; line-height: 1.2 }
.workstation > header > div { flex: 1 }
h3 { margin: 0; font-size: 0.9rem }
small { color: var(--muted-foreground); white-space: nowrap }

.place {
  display: grid;
  place-items: center;
  width: 1.7rem;
  height: 1.7rem;
  border-radius: 50%;
  background: var(--ink);
  color: var(--card);
  font-size: 0.8rem;
  font-weight: 650;
}
.slowest .place { background: var(--slow) }

.workstation :global(ul) { flex: 1; align-content: start; gap: 0.2rem }
.workstation :global(li) { gap: 0.1rem; min-height: 0; padding: 0.1rem 0.5rem 0.1rem 0.1rem; background: var(--card) }
.workstation :global(li):has(.new) { background: var(--new-soft) }
.operation { display: flex; flex: 1; align-items: center; justify-content: space-between; gap: 0.4rem; font-size: 0.82rem; line-height: 1.2 }
