.time { display: inline-flex; align-items: center; gap: 0.6rem; white-space: nowrap }
.time :global(input) { width: 4rem; height: 1.8rem; min-height: 0; padding-block: 0; text-align: end }
.link { font-size: 0.8rem }
.unused { display: grid; justify-items: end; margin-top: 0.25rem; color: var(--muted-foreground) }

/* Seven columns only fit beside the inputs if they're close together and may wrap. */
.stack :global(table :is(td, th)) { padding-inline: 0.5rem; white-space: normal }
