.printed { font-weight: 700; }
.crown { display: grid; place-items: center; color: #9a6b00; font-size: 1.2em; }
.crown :global(svg) { fill: var(--chalk-yellow); }

/* A select is dressed as a square of the page, with the player's handwriting in it. */
select {
  display: block;
  width: 100%;
  min-width: 0;
  height: 2.6rem;
  padding: 0;
  border: 0;
  border-radius: 0;
  appearance: none;
  background: none;
  box-shadow: none;
  color: var(--pen);
  font: italic 700 1.2em var(--font-heading);
  text-align: center;
  text-align-last: center;
  text-overflow: clip;
  outline-offset: -2px;
  cursor: pointer;
}

/* Stet's look marks a field by its border and shadow, which a cell doesn't have. */
select:focus { outline: 2px solid var(--pen); }

select.blank { color: #a2977f; font-weight: 400; }
select.solved { color: var(--pen-green); }
option { background: var(--paper); color: var(--ink); }

@media (hover: hover) {
  select:hover { background: #2b4fa314; }
}
