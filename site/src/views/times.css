.time { display: inline-flex; align-items: center; gap: 0.6rem; white-space: nowrap }
.time :global(input) { width: 4rem; height: 1.8rem; min-height: 0; padding-block: 0; text-align: end }
.link { font-size: 0.8rem }
.unused { display: grid; justify-items: end; margin-top: 0.25rem; color: var(--muted-foreground) }

/* The whole label takes the press. A card has no column's heading, so there it has its words. */
.stack { container: times / inline-size }
.tick { display: flex; align-items: center; gap: 0.6rem; min-height: 2.75rem; font-weight: 400; cursor: pointer }
.tick input { flex: none; width: 1.4rem; height: 1.4rem; margin: 0 }
.waiting { display: block; color: var(--slow) }

/* This is the width above which the table has rows and not cards. */
@container times (width > 48rem) {
  .tick span { display: none }
  .waiting { max-width: 11rem }

  @media (pointer: fine) {
    .tick { min-height: 1.8rem }
    .tick input { width: 1.1rem; height: 1.1rem }
  }
}

/* Eight columns only fit beside the inputs if they're close together and may wrap. */
.stack :global(table :is(td, th)) { padding-inline: 0.5rem; white-space: normal }
