.portrait { display: block; width: 2.75rem; max-width: 100%; margin: 0 auto; }
.name { fill: var(--ink); font-size: 17px; font-weight: 700; text-anchor: middle; }
.lips { fill: none; stroke: #24160f; stroke-width: 1.6; stroke-linecap: round; }
