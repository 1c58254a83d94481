.plan { max-width: 36rem }
.plan :global(td:first-child) { white-space: normal; overflow-wrap: anywhere }

small { display: inline-block; padding: 0 0.5em; border-radius: 1em; background: var(--paper); color: var(--ink) }

.note-holiday td { background: var(--paper); font-style: italic }
.note-due td { border-top: 2px solid var(--ink); font-weight: 650 }
.note-left_out td { color: var(--muted-foreground); text-align: center }
