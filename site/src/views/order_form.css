.group {
  display: grid;
  grid-template-columns: minmax(0, 1fr) minmax(0, 1.15fr);
  gap: 0.7rem;
  padding: 0.9rem;
  border: 1px solid var(--border);
  border-radius: 12px;
  background: var(--card);
}
.group label { margin: 0 }
.group :global(input) { width: 100%; min-width: 0 }
.group h2 { margin: 0; font-size: 1.05rem }
.whole { grid-column: 1 / -1 }

.timing { margin: 0; padding: 0 0.9rem }
