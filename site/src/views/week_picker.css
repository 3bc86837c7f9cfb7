.levels, .weeks { display: flex; align-items: center; }
.levels button:not(:first-child) { border-left: 0; border-start-start-radius: 0; border-end-start-radius: 0; }
.levels button:not(:last-child) { border-start-end-radius: 0; border-end-end-radius: 0; }
.weeks button { border-color: transparent; }
.week { position: relative; }
.week label { display: flex; align-items: center; gap: 0.35rem; color: inherit; font-size: 1rem; font-weight: 700; }

.week input {
  width: 3.1rem;
  padding-inline: 0;
  border: 2px solid #ffffff59;
  background: none;
  box-shadow: none;
  color: inherit;
  font: inherit;
  text-align: center;
  outline-color: var(--chalk-blue);
}

/* It comes as the field is left, so it mustn't move or block whatever is being clicked. */
.refusal {
  position: absolute;
  top: calc(100% + 0.3rem);
  left: 50%;
  z-index: 1;
  padding: 0.1rem 0.5rem;
  border-radius: 6px;
  background: var(--chalk-pink);
  color: var(--ink);
  font-size: 0.85rem;
  white-space: nowrap;
  translate: -50%;
  pointer-events: none;
}

@media (max-width: 34rem) {
  .levels { width: 100%; }
  .levels button { flex: 1; }
  .weeks { margin-right: auto; }
}
