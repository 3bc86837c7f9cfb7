.playground {
  container: playground / inline-size;
  display: grid;
  grid-template-columns: minmax(0, 1fr);
  gap: 0.5rem;
  text-align: center;
}

.turns { display: flex; justify-content: center; gap: 0.3rem; }

.turn {
  display: grid;
  flex: 0 1 4.6rem;
  justify-content: center;
  gap: 0;
  padding: 0.25rem 0;
  border: 2px dashed #ffffff38;
  border-radius: 8px;
  background: none;
  color: var(--chalk);
  line-height: 1.2;
  text-align: center;
  outline-color: var(--chalk-blue);
}

.turn:hover:enabled { background: #ffffff14; }
.turn small { color: var(--chalk-faint); font-size: 0.72rem; }
.turn.written { color: var(--chalk-blue); }
.turn.tried { color: var(--chalk-pink); opacity: 1; cursor: default; }
.turn[aria-pressed="true"] { border: 2px solid var(--chalk-yellow); }

.words { min-height: 3.4rem; font: 1.2rem / 1.3 var(--font-heading); }
.words > :global(div) { align-content: center; }
.words p { text-wrap: balance; }
.rhyme span { color: var(--chalk-faint); font-size: 1.3rem; font-style: italic; }
.rhyme .now { color: var(--chalk-yellow); text-decoration: underline 3px; text-underline-offset: 5px; }
.buttons { display: flex; flex-wrap: wrap; place-content: start center; gap: 0.6rem; }

/* These buttons come and go, so where they may need a second line, it's always kept. */
@container playground (max-width: 29rem) {
  .buttons { min-height: calc(2 * var(--control-height) + 0.6rem); }
}

.slip {
  display: grid;
  grid-template-columns: auto 3rem auto 3.6rem;
  align-items: center;
  justify-self: center;
  gap: 0.4rem;
  padding: 0.15rem 0.9rem 0.4rem;
  border-radius: 6px;
  background: var(--highlighter);
  color: var(--ink);
}

.slip :global(select) { border-bottom: 2px dotted var(--pen); }

@media (width > 56rem) {
  .playground { position: sticky; top: 0.5rem; }
  .slip { display: none; }
}

/* Stet's look lets a pressed button keep its own colors, which here would be chalk. */
@media (forced-colors: active) {
  .turn { forced-color-adjust: auto; }
  .turn[aria-pressed="true"] { border-color: Highlight; }
}
