.sheet {  display: grid; grid-template-columns: minmax(0, 1fr); gap: 1.25rem; padding: 0.75rem }

header { display: flex; flex-wrap: wrap; align-items: end; gap: 0.5rem; padding-bottom: 0.75rem; border-bottom: 2px solid var(--ink) }
header > div { flex: 1 1 14rem; min-width: 0 }
.kind { margin: 0; color: var(--muted-foreground); font-size: 0.75rem; letter-spacing: 0.1em; text-transform: uppercase }
h2 { margin: 0; font-size: 1.8rem; overflow-wrap: anywhere }
h3 { margin: 0 0 0.4rem; font-size: 1rem }

.pair { display: grid; grid-template-columns: repeat(auto-fit, minmax(min(17rem, 100%), 1fr)); gap: 1.25rem 2.5rem }

.facts { display: grid; grid-template-columns: 1fr; align-content: center; gap: 0; margin: 0 }
.facts > div { display: flex; align-items: baseline; justify-content: space-between; gap: 1rem; padding: 0.45rem 0; border-bottom: 1px solid var(--border) }
dt { color: var(--muted-foreground); font-weight: 400 }
dd { margin: 0; font-weight: 650; text-align: end }

.against-quote { margin: 0; padding: 0.7rem 1rem; border-radius: var(--radius); background: var(--new-soft) }
.examples { margin: 0; padding-left: 0.75rem; border-left: 3px solid var(--ink); font-weight: 550 }
.working { margin: 0; padding-left: 1.2rem }
.working li { margin: 0.5rem 0; overflow-wrap: anywhere }
.before ul { margin: 0; padding-left: 1.2rem; columns: 13rem }
.before li { margin: 0; break-inside: avoid }
.before p { margin: 0.4rem 0 0 }
.slowest { color: var(--slow) }

.sheet :global(td), .sheet :global(th) { height: auto; padding-block: 0.3rem }
.stations :global(td:nth-child(3)) { white-space: normal }

@media print {
  .sheet { gap: 0.9rem; padding: 0; font-size: 9.5pt; print-color-adjust: exact }
  .screen-only { display: none }
  .pair, .sheet > section { break-inside: avoid }

  /* The plan can be longer than a page. */
  .sheet > .daily { break-inside: auto }
  h3 { break-after: avoid }
}
