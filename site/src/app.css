.page {
  max-width: 76rem;
  margin: 0 auto;
  padding: 1rem clamp(0.5rem, 2.5vw, 2rem) 2rem;
  background: none;
  color: var(--chalk);
}

.masthead {
  display: flex;
  flex-wrap: wrap;
  align-items: center;
  justify-content: space-between;
  gap: 0.75rem 1.5rem;
  margin-bottom: 1rem;
}

.controls { display: flex; flex-wrap: wrap; align-items: center; gap: 0.5rem; }
h1 { font-size: clamp(1.6rem, 3vw, 2.2rem); line-height: 1.15; }
h1 em { color: var(--chalk-yellow); }
hgroup p { color: var(--chalk-faint); }

main {
  display: grid;
  grid-template-columns: minmax(0, 1.12fr) minmax(0, 1fr);
  grid-template-rows: 1fr;
  align-items: start;
  gap: 1.25rem 2rem;
}

.notebook {
  container: notebook / inline-size;
  display: grid;
  grid-template-columns: minmax(0, 1fr);
  gap: 1.25rem;
  padding: 1rem clamp(0.5rem, 2vw, 1.5rem);
  border-radius: 4px 14px 14px 4px;
  background: var(--paper);
  color: var(--ink);
  box-shadow: 3px 3px 0 #ddd4bb, 6px 6px 0 #b5473f, 8px 14px 24px #0006;
}

.notebook :global(header) {
  display: flex;
  align-items: center;
  justify-content: space-between;
  margin-bottom: 0.25rem;
}

.notebook :global(h2) { margin: 0; font: 700 1.35rem var(--font-heading); }
.brief { margin-bottom: 0.75rem; color: var(--ink-faint); font-size: 0.95rem; }

@media (max-width: 56rem) {
  main { grid-template-columns: minmax(0, 1fr); }
}
