@import "stet/look";

@palette { color: #2f4690; gray: warm }

/* Indigo is the line as it was quoted, amber is what has changed, and red is what holds it up. */
:root {
  --radius: 7px;
  --font-heading: Charter, "Iowan Old Style", Georgia, "Liberation Serif", serif;

  --desk: light-dark(#f6f3ec, #101218);
  --card: light-dark(#ffffff, #191c26);
  --paper: light-dark(#eef1f8, #1f2639);
  --grid: light-dark(#dde3f1, #28314b);
  --ink: light-dark(#1f2b52, #d5dcf2);
  --cloth: light-dark(#ffffff, #2b3452);
  --cloth-inside: light-dark(#d9dfee, #171c2c);
  --lit: light-dark(#b9c9f5, #5068b4);
  --bar: light-dark(#8497cf, #6679b8);
  --new: #f0ad33;
  --new-soft: light-dark(#fde3ab, #7a5717);
  --new-text: light-dark(#8a5300, #f6c565);
  --slow: light-dark(#c43d2f, #f07f70);
  --slow-soft: light-dark(#fbe9e5, #3b2220);
  --good: light-dark(#1c7048, #6fd3a0);
}

html { background: var(--desk) }
body { background: none }

h2 { font-family: var(--font-heading) }

.app {
  display: grid;
  grid-template-columns: 23rem minmax(0, 1fr);
  align-items: start;
  gap: 0 1.5rem;
  max-width: 100rem;
  margin: 0 auto;
  padding: 0 1.5rem 2rem;
}

.masthead { grid-column: 1 / -1; display: flex; align-items: center; gap: 0.6rem; padding: 0.8rem 0 }
.masthead > svg { width: 1.5rem; height: 1.5rem; flex: none; color: var(--primary-text) }
.masthead h1 { margin: 0; font-size: 1.4rem }
.masthead p { margin: 0.2rem auto 0 0.5rem; color: var(--muted-foreground) }

.unread { grid-column: 1 / -1; margin: 0 0 0.75rem }

.inputs { position: sticky; top: 0; max-height: 100dvh; margin: 0 -0.4rem; padding: 0 0.4rem 0.5rem; overflow-y: auto; scrollbar-width: thin }
.inputs .stack { --gap: 0.6rem; margin: 0; padding: 0.6rem 0 0 }

main { display: grid; grid-template-columns: minmax(0, 1fr); gap: 0.5rem; padding: 0 }

.overview {
  display: grid;
  grid-template-columns: minmax(0, 1fr) minmax(0, 1fr);
  overflow: hidden;
  border: 1px solid var(--border);
  border-radius: 12px;
  background: var(--card);
}

.drawing-board {
  display: grid;
  place-items: center;
  padding: 0.5rem;
  background:
    linear-gradient(var(--grid) 1px, transparent 0) center / 20px 20px,
    linear-gradient(90deg, var(--grid) 1px, transparent 0) center / 20px 20px,
    var(--paper);
}

.hint { margin: 0; color: var(--muted-foreground); font-size: 0.82rem }

.results > .stack { --gap: 1rem; margin: 0; padding: 0.6rem 0 0 }

.panel tr { --row-background: var(--card) }
.no-figures { margin: 0; color: var(--muted-foreground) }
.panel { padding: 1rem 1.25rem; border: 1px solid var(--border); border-radius: 12px; background: var(--card) }

mark { padding: 0 0.35em; border-radius: 1em; background: var(--new); color: #2b1c00; font-size: 0.72rem; font-weight: 600 }

/* Nothing may hide an offer of Undo. While there are toasts, Stet's own notices move to the top of
   the window, below the masthead. The offers keep the foot of the list, which can scroll. */
@media screen {
  .toast-area:has(.toast) ~ #notices { inset-block: 3.75rem auto; max-height: 25dvh }

  .toasts:has(.toast) {
    --toasts-inset: auto 0.5rem 0.5rem auto;
    display: flex;
    flex-direction: column-reverse;
    box-sizing: content-box;
    max-height: calc(75dvh - 5rem) !important; /* The widget sets its own in a style attribute. */
    padding: 0 0.5rem 0.5rem;
    overflow-y: auto;
    scrollbar-width: thin;
  }
  .toast { flex: none }
  .toast:has(button:not(.toast-dismiss)) { order: -1 }
}

@media screen and (width <= 78rem) {
  .app { grid-template-columns: 21.5rem minmax(0, 1fr); gap: 0 1rem; padding-inline: 1rem }
  .masthead p { display: none }
  .masthead h1 { margin-right: auto }
  .overview { grid-template-columns: minmax(0, 1fr) }
  .drawing-board svg { max-height: 19rem }
}

/* In one column, the choices go between the answer and the line. */
@media screen and (width <= 56rem) {
  .app { grid-template-columns: minmax(0, 1fr); gap: 0.75rem; padding-inline: 0.75rem }
  .masthead { padding-bottom: 0 }
  .masthead h1 { font-size: 1.25rem }
  main { display: contents }
  .inputs { position: static; order: 1; max-height: none; overflow: visible }
  .results { order: 2 }
  .panel { padding: 0.75rem }
}

/* While the style sheet is open, it's all that gets printed. */
@media print {
  html { background: none }
  .app { display: block; padding: 0 }
  .inputs, .masthead button, [role="tablist"] { display: none }
  .app:has(.sheet) :is(.masthead, .unread, .overview) { display: none }
  .panel { padding: 0; border: 0 }
}
