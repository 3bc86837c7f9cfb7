.loss {
  display: grid;
  grid-template-columns: 1fr auto;
  align-items: center;
  gap: 0.5rem;
  margin-bottom: 1rem;
  padding: 0.25rem 0.25rem 0.25rem 0.9rem;
  border-radius: 6px;
  background: var(--highlighter);
  color: var(--ink);
}

.loss button { color: inherit; }
