.ring {
  display: block;
  width: 100%;
  max-height: max(22rem, 100svh - 17.5rem);
  overflow: visible;
  user-select: none;
  -webkit-tap-highlight-color: transparent;
}

.line { fill: none; stroke: var(--chalk); stroke-width: 3; stroke-linecap: round; stroke-linejoin: round; opacity: 0.45; }
.retraced { stroke-width: 2; stroke-dasharray: 90 14 30 40 160 22; opacity: 0.25; }
.unknown { fill: var(--chalk); font: italic 110px var(--font-heading); text-anchor: middle; opacity: 0.25; }
.trying { fill: var(--chalk-pink); font: italic 21px var(--font-heading); }

.player { outline: none; cursor: pointer; transition: translate 0.45s ease-in-out; }

/* Stet's look fades whatever is disabled, but a child who can't be tapped is still in the game. */
.player[aria-disabled="true"] { cursor: default; opacity: 1; }

.halo { fill: transparent; transition: fill 0.15s; }
.player.pointed_at .halo { fill: #ffd96645; }
.player:focus-visible .halo { stroke: var(--chalk-blue); stroke-width: 3; }

@media (hover: hover) {
  .player:not([aria-disabled="true"]):hover .halo { fill: #ffffff1a; }
}

.body { translate: 0 -20px; transition: scale 0.45s, translate 0.45s, opacity 0.45s; }
.smallest .body { scale: 0.76; translate: 0 -12px; }
.out .body { scale: 0.72; translate: 0 -12px; opacity: 0.8; }
.winner .body { scale: 1.7; translate: 0 -22px; }
.crown { fill: #ffc933; stroke: #9a6b00; stroke-width: 1.2; stroke-linejoin: round; }
.exit { fill: var(--chalk-pink); font-size: 18px; font-weight: 700; text-anchor: middle; paint-order: stroke; stroke: var(--tarmac); stroke-width: 5; }

.beats circle { fill: none; }
.beats text { fill: var(--chalk); font-size: 18px; font-weight: 700; text-anchor: middle; }
.beats .ruled_out text { font-weight: 400; opacity: 0.55; }
.beats .chosen circle { fill: var(--chalk-yellow); }
.beats .chosen text { fill: var(--ink); }

.hand { stroke: #1b2028; stroke-width: 2; stroke-linecap: round; stroke-linejoin: round; transition: rotate 0.2s ease-out; }
.hand.reaching { transform: translateY(-44px) scale(1.2); transition-duration: 0.16s; }
.glove { fill: var(--chalk); }
.creases { fill: none; }
.cuff { fill: var(--chalk-yellow); }

@media (max-width: 34rem) {
  .beats text { font-size: 20px; }
}

@media (prefers-reduced-motion: reduce) {
  .player, .body, .hand { transition: none; }
}

/* Forced colors take the tarmac away, but leave a drawing's colors as they are. */
@media (forced-colors: active) {
  .line { stroke: CanvasText; opacity: 1; }
  .retraced { display: none; }
  .unknown, .trying, .exit, .beats text { fill: CanvasText; opacity: 1; }
  .exit { stroke: Canvas; }
  .beats .ruled_out text { fill: GrayText; opacity: 1; }
  .beats .chosen circle { fill: CanvasText; }
  .beats .chosen text { fill: Canvas; }
  .player.pointed_at .halo { fill: transparent; stroke: CanvasText; stroke-width: 3; stroke-dasharray: 8 6; }
  .player:focus-visible .halo { stroke: Highlight; stroke-width: 5; stroke-dasharray: none; }
  .out .body { opacity: 1; }
}
