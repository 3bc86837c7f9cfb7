.gossip { display: grid; grid-template-columns: minmax(0, 1fr); gap: 0.75rem; }
.gossip header { flex-wrap: wrap-reverse; gap: 0.75rem; margin-bottom: 0; }
.less-gossip { margin-right: auto; padding-block: 0.25rem; color: var(--pen); font-size: 0.9rem; font-weight: 700; }
.spares { margin: 0; color: var(--ink-faint); font-size: 0.9rem; }

.scraps {
  display: grid;
  grid-template-columns: repeat(auto-fill, minmax(14.5rem, 1fr));
  gap: 0.7rem;
  margin: 0;
  padding: 0;
  list-style: none;
}

.scrap {
  display: grid;
  grid-template-columns: auto 1fr;
  align-content: center;
  align-items: center;
  column-gap: 0.6rem;
  padding: 0.55rem 0.75rem;
  border-radius: 3px 14px 4px 10px / 10px 3px 14px 4px;
  background: #dcecf7;
  box-shadow: 0 2px 3px #0003;
  rotate: -0.9deg;
}

.scrap:nth-child(3n + 2) { background: #fbdfe3; rotate: 0.8deg; }
.scrap:nth-child(3n) { background: #e0f0d5; rotate: 0.3deg; }
.scrap :global(.portrait) { grid-row: 1 / 3; }
q { grid-column: 2; font: 1.1rem / 1.2 var(--font-heading); }
.teller { grid-column: 2; color: #5c554a; font-size: 0.8rem; }

.hint { display: grid; grid-template-columns: auto 1fr; align-items: start; gap: 0.75rem; }
.hint-button { border: 2px solid; background: none; color: var(--pen); font-weight: 700; }
.advice-room { color: var(--pen); font: italic 1.1rem / 1.3 var(--font-heading); }
.hint .advice { min-height: var(--control-height); align-content: center; }
