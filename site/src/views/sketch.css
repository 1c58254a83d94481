.sketch { display: block; width: 100%; max-height: 100% }

.note { color: var(--muted-foreground); fill: currentColor }
.note path { fill: none; stroke: currentColor; stroke-width: 0.8 }
.note .topic { font-size: 13px; letter-spacing: 0.08em; text-transform: uppercase }
.note .words { font-size: 17px; font-weight: 600; fill: var(--foreground) }
.note.new { color: var(--new-text) }
.note.new .words { fill: currentColor }

/* A phone shrinks the whole sketch, so its notes are set larger. */
@media (width <= 30rem) {
  .note .topic { font-size: 16px }
  .note .words { font-size: 20px }
}
