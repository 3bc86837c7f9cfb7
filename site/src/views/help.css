.help { width: 36rem; background: var(--paper); color: var(--ink); }
h2, h3 { font-family: var(--font-heading); font-weight: 700; }
h2 { font-size: 1.6rem; }
h3 { font-size: 1.25rem; }
ol, ul { margin: 0.5rem 0 1rem; padding-left: 1.3rem; }
li + li { margin-top: 0.4rem; }
