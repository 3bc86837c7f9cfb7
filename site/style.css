@import "stet/look";

@palette { color: #2b4fa3; gray: warm }

/* The page is a playground with an exercise book lying on it, so it has one look, by day or night. */
:root {
  --tarmac: #2c3440;
  --chalk: #f4f1e8;
  --chalk-faint: #b4bcc6;
  --chalk-yellow: #ffd966;
  --chalk-pink: #ffa3b5;
  --chalk-blue: #9ad6f5;
  --paper: #fdf8ea;
  --ruling: #c5d5e6;
  --margin-line: #e8a0a0;
  --ink: #2a2622;
  --ink-faint: #6d6558;
  --pen: #2b4fa3;
  --pen-green: #22753f;
  --pen-red: #bb2d2d;
  --highlighter: #fff0ae;
  --font-sans: ui-rounded, "Trebuchet MS", "Liberation Sans", system-ui, sans-serif;
  --font-heading: "Iowan Old Style", Georgia, "Liberation Serif", serif;
  --font-size: 16px;
}

body { background: none; }

html {
  background:
    radial-gradient(#ffffff0d 1px, transparent 1.5px) 0 0 / 17px 23px,
    radial-gradient(#00000026 1px, transparent 1.5px) 5px 9px / 13px 11px,
    var(--tarmac);
}

/* These buttons are drawn on the tarmac. */
button.chalk {
  border: 2px solid #ffffff59;
  background: none;
  box-shadow: none;
  color: var(--chalk);
  font-weight: 700;
  outline-color: var(--chalk-blue);
}

button.chalk:hover:not([aria-disabled="true"]) { background: #ffffff1a; }

button.chalk:is(.bright, [aria-pressed="true"]):not([aria-disabled="true"]) {
  border-color: var(--chalk-yellow);
  background: var(--chalk-yellow);
  color: var(--ink);
}

button.chalk[aria-disabled="true"] { opacity: 0.4; }

/* A stand-in isn't a control, but can be given the focus. It's marked only for a player using keys. */
.stand-in { outline: 2px none var(--pen); outline-offset: 3px; scroll-margin: 0.5rem; }
.playground .stand-in { outline-color: var(--chalk-blue); }
.using-keys .stand-in:focus { border-radius: 6px; outline-style: solid; }

@media (forced-colors: active) {
  button.chalk { outline-color: Highlight; }
}
