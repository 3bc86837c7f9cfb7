/* Fading the whole button would fade its focus ring too. */
button[aria-disabled="true"]:focus-visible { opacity: 1; color: color-mix(in srgb, currentColor 45%, transparent); }

@media (forced-colors: active) {
  button[aria-disabled="true"],
  button[aria-disabled="true"]:focus-visible { border-color: GrayText; color: GrayText; }
}
