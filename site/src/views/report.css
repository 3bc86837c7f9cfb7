dl { display: grid; grid-template-columns: auto 1fr; align-items: baseline; gap: 0.3rem 1rem; margin: 0.75rem 0; }
dt { color: var(--ink-faint); font-size: 0.9rem; }
dd { margin: 0; color: var(--pen); font: italic 1.1rem / 1.25 var(--font-heading); }

.stamp {
  margin: -0.5rem 0.25rem 0.5rem auto;
  padding: 0.1rem 0.7rem;
  border: 4px double;
  border-radius: 8px;
  color: var(--pen-red);
  font-size: 1.3rem;
  font-weight: 700;
  letter-spacing: 0.06em;
  text-transform: uppercase;
  rotate: -5deg;
}

.excuse {
  display: grid;
  grid-template-columns: auto 1fr;
  align-items: center;
  gap: 0.6rem;
  padding: 0.4rem 0.75rem;
  border-radius: 10px;
  background: var(--highlighter);
  font: 1.2rem var(--font-heading);
}

@media (prefers-reduced-motion: no-preference) {
  .stamp { transform-origin: right; animation: stamp 0.35s ease-in; }
}

@keyframes stamp {
  from { scale: 2; opacity: 0; }
}
