.heading { display: grid; grid-template-columns: auto 1fr auto; align-items: center; gap: 0 0.75rem; margin-bottom: 0.4rem; }
h3 { margin: 0; font: 700 1.1rem var(--font-heading); }

/* However the count reads, it takes the same room, so the squares stay where they are. */
.games-left {
  contain: inline-size;
  min-width: 5.5em;
  margin: 0;
  color: var(--pen);
  font: italic 1.1rem var(--font-heading);
  white-space: nowrap;
}

.tools { display: flex; overflow: hidden; border: 2px solid var(--pen); border-radius: 6px; }
.tools button { padding: 0.2rem 0.55rem; border-radius: 0; color: var(--pen); font-size: 0.9rem; font-weight: 700; outline-offset: -4px; }
.tools [aria-pressed="true"] { background: var(--pen); color: #fff; outline-color: #fff; }

.games { display: grid; gap: 2px; }
[role="row"] { display: grid; grid-template-columns: 2.6rem repeat(10, minmax(0, 1fr)); gap: 2px; }

.games button {
  display: block;
  width: 100%;
  height: 1.75rem;
  min-height: 0;
  padding: 0;
  border: 1px solid var(--ruling);
  border-radius: 4px;
  background: #fff;
  color: var(--ink);
  font-size: 0.9rem;
  font-weight: 700;
  text-align: center;
  outline-offset: -1px;
}

.games :is(.length, .starter) { background: #dcecf7; }

.games [aria-pressed="true"] {
  background: linear-gradient(to top left, transparent 47%, var(--pen-red) 49% 51%, transparent 53%);
  color: var(--ink-faint);
  font-weight: 400;
}

/* Any square that's out is shaded. One with a cross of its own shows that too. */
.games .out { border-color: transparent; background: repeating-linear-gradient(135deg, #e9e1cb 0 4px, #cfc5aa 4px 5px); }
.crossed::after { content: "✕"; color: var(--pen-red); font-size: 1.1rem; line-height: 1; }
.games [aria-current] { box-shadow: inset 0 0 0 3px #e8b400; }
.games [aria-disabled="true"] { opacity: 1; cursor: default; }

@media (hover: hover) {
  .games button:not([aria-disabled="true"]):hover { border-color: var(--pen); }
}

@container notebook (max-width: 30rem) {
  .heading { grid-template-columns: 1fr auto; }
  .tools { grid-area: 1 / 2 / 3; }
  .tools button { padding-block: 0.45rem; }
  .games button { height: 2rem; }
}

/* Forced colors drop a gradient or a shadow, unless the button gives all of its own colors. */
@media (forced-colors: active) {
  .games :is(.out, [aria-pressed="true"]) {
    forced-color-adjust: none;
    border-color: ButtonText;
    color: CanvasText;
    outline-color: Highlight;
  }

  .games [aria-pressed="true"] { background: linear-gradient(to top left, Canvas 47%, CanvasText 49% 51%, Canvas 53%); }
  .games .out { background: repeating-linear-gradient(135deg, Canvas 0 6px, CanvasText 6px 7.5px); }
  .games .crossed { background: Canvas; }
  .crossed::after { color: inherit; }
  .games .square[aria-current] { border: 3px solid Highlight; box-shadow: none; }
  .games .square[aria-current]:not(.out) { background: Canvas; }
  .games button:focus-visible { position: relative; outline-width: 3px; outline-offset: 1px; }
}
