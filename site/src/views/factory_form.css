.resources { margin: 0; padding: 0 0.9rem; border: 1px solid var(--border); border-radius: 12px; background: var(--card) }
.resources li { display: flex; align-items: center; gap: 0.3rem; margin: 0; min-height: 3.4rem }
.resources li + li { border-top: 1px solid var(--border) }
.resources li > div { flex: 1; font-weight: 550; line-height: 1.25 }
.used { display: block; color: var(--muted-foreground); font-weight: 400 }
.resources :global(input) { width: 3.6rem; text-align: center }
