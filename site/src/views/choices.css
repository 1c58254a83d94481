.question { display: block; margin: 0; padding: 0; border: 0; min-width: 0 }
.question:disabled { opacity: 0.45 }
legend { margin: 0 0 0.3rem; padding: 0; font-size: 0.8rem; font-weight: 650 }

.tiles { display: grid; grid-auto-flow: column; grid-auto-columns: minmax(0, 1fr); gap: 0.375rem }

.tile {
  position: relative;
  display: flex;
  flex-direction: column;
  align-items: stretch;
  gap: 0;
  padding-bottom: 0.25rem;
  overflow: hidden;
  border: 1px solid var(--border);
  border-radius: var(--radius);
  background: var(--card);
  text-align: center;
  line-height: 1.25;
}

.tile:hover { border-color: var(--primary) }
.tile:has(:checked) { border-color: var(--primary); box-shadow: 0 0 0 1.5px var(--primary) }
.tile:has(:focus-visible) { outline: 2px solid var(--ring); outline-offset: 3px }

/* The radio button covers its tile, unseen, and so takes the tile's clicks and keys. */
.tile input { position: absolute; inset: 0; width: 100%; height: 100%; margin: 0; opacity: 0; cursor: pointer }
.tile svg { width: 100%; height: 3.1rem; margin-bottom: 0.2rem; background: var(--paper) }
.name { font-size: 0.75rem; font-weight: 550; white-space: nowrap }
.notes { display: grid }
.effect { color: var(--muted-foreground); font-size: 0.72rem; font-weight: 400; white-space: nowrap }
.late { position: absolute; top: 0.2rem; right: 0.2rem; padding: 0 0.4em; border-radius: 1em; background: var(--slow); color: var(--card); font-size: 0.7rem; font-weight: 650; pointer-events: none }
.gain { color: var(--good) }
.loss { color: var(--slow) }
