.exit-table { border: 0; border-radius: 0; background: none; }
.exit-table :global(table) { width: 100%; table-layout: fixed; border-collapse: collapse; }

.exit-table :is(th, td) {
  position: static;
  height: auto;
  padding: 0;
  border: 1px solid var(--ruling);
  background: none;
  box-shadow: none;
  color: var(--ink);
  font-size: 1rem;
  text-align: center;
  text-overflow: clip;
}

.exit-table th[scope="col"] {
  padding-bottom: 0.2rem;
  border-width: 0 0 2px;
  font-size: 0.85rem;
  font-weight: 700;
  vertical-align: bottom;
}

.exit-table th:first-child { width: 4.3rem; border-left: 0; border-right: 2px solid var(--margin-line); }
.exit-table td.start { border-left: 2px solid var(--margin-line); }
.exit-table td:last-child { border-right: 0; }
.exit-table tr.today { background: var(--highlighter); }

.day {
  display: flex;
  align-items: center;
  justify-content: start;
  gap: 0.2rem;
  width: 100%;
  height: 2.6rem;
  padding-left: 0.45rem;
  font-weight: 700;
  outline-offset: -2px;
}

.right { display: flex; color: var(--pen-green); }
.wrong { display: flex; color: var(--pen-red); }

@container notebook (max-width: 30rem) {
  .exit-table :is(th, td) { font-size: 0.8rem; }
  .exit-table th[scope="col"] { font-size: 0.62rem; }
  .exit-table th:first-child { width: 2.4rem; }
  .day { flex-direction: column; justify-content: center; gap: 0; padding: 0; }
}

@media (forced-colors: active) {
  .right, .wrong { color: inherit; }
  .day { outline-color: currentColor; outline-offset: -5px; }
}
