.room { display: grid; grid-template-columns: minmax(0, 1fr); }
.room > div { grid-area: 1 / 1; contain: size; }

/* The padding allows for shorter words that happen to wrap worse. */
.room::before { content: attr(data-longest); grid-area: 1 / 1; padding-right: 8%; visibility: hidden; }
