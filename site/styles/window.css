/* The window is a stack of square drawings, with the sheets on top. */
.window {
  --size: min(49cqw, 80cqh);
  position: absolute;
  top: max(0.04 * var(--size), 50cqh - 0.74 * var(--size));
  left: calc(50cqw - 0.5 * var(--size));
  width: var(--size);
  height: var(--size);
}

/* At the end, the view draws back to take in the floor, but not too far to read a badge that shows. */
.window { transition: ease-in-out; transition-property: top, left, width, height; }
.finished .window { --smallest: calc(14rem * var(--apart)); transition-duration: 1.2s; }
@media (orientation: landscape) {
  .window { transition-duration: 1.2s; }
  .finished .window { --size: max(var(--smallest), min(49cqw, 62cqh)); }
}

.layer { position: absolute; inset: 0; width: 100%; height: 100%; overflow: visible; pointer-events: none; }
.textures { position: absolute; width: 0; height: 0; }

/* Glass */
.unglazed { fill: var(--unglazed); }
.tint { opacity: 0.45; }
.grain { fill: url(#grain); }

/* Lead. The sheet that's underneath shows as thin lines. */
.lead, .rim { fill: none; stroke: var(--lead); stroke-linejoin: round; }
.lead { stroke-width: calc(2px + 4.5px * var(--apart)); opacity: calc(0.6 + var(--apart)); }
.rim { stroke-width: 11; }
.glazing.active { z-index: 1; }
.glazing.active .lead { stroke-width: 6.5; opacity: 1; }
.glazing:not(.active) .signs { opacity: var(--apart); }

/* Sliding. --apart runs from 0, with the sheets together, to 1. */
.stage { --glide: 0.55s cubic-bezier(0.3, 0, 0.2, 1); }
.stage:has(.rail input:active) { --glide: 0.1s linear; }
.layer, .own, .lead, .signs { transition: translate var(--glide), opacity var(--glide), stroke-width var(--glide); }
.glazing.front { translate: calc(-49% * var(--apart)) 0; }
.glazing.back { translate: calc(49% * var(--apart)) 0; }
.own { opacity: min(1, 3 * var(--apart)); }
.blends { opacity: max(0, 1 - 3 * var(--apart)); }
.caption { fill: var(--candle); font: 24px var(--font-heading); text-anchor: middle; }
.shadow { fill: #fff2; stroke: #fff; stroke-width: 2.5; stroke-dasharray: 7 6; }
.note .mark { stroke: var(--lead); stroke-width: 3; paint-order: stroke; stroke-linejoin: round; }

/* Under two small sheets, the names move outward, past the ends of the slider. */
@container (width < 46rem) or (height < 36rem) {
  .front { --outward: -200px; }
  .back { --outward: 200px; }
  .caption { translate: var(--outward) 0; }
}

/* Symbols are drawn in a light shade of their glass, so that they show on a dark ground. */
.mark.ruby { fill: #ff6678; }
.mark.gold { fill: #ffcc3d; }
.mark.cobalt { fill: #74a0ff; }
.mark.pearl { fill: #f4f4fa; }

.clue .disc { fill: var(--lead); stroke-width: 3; }
.clue text { fill: #fff; font: 700 12px var(--font-sans); text-anchor: middle; }

.verdict circle { stroke: var(--lead); stroke-width: 2; }
.verdict path { fill: none; stroke: var(--lead); stroke-width: 2.4; stroke-linecap: round; stroke-linejoin: round; }
.made .verdict circle { fill: #8ff0b0; }
.spoiled .verdict circle { fill: var(--alarm); }

.roundel circle { stroke: var(--lead); stroke-width: 2; }
.roundel .mark:is(.ruby, .cobalt) { fill: #fff; }
.roundel .mark:is(.gold, .pearl) { fill: #2b2430; }

/* Panes */
.pane { fill: transparent; cursor: pointer; outline: none; -webkit-tap-highlight-color: transparent; }
.glazing.active .pane, .apart .pane { pointer-events: fill; }
.pane:focus-visible { fill: #fff3; stroke: #fff; stroke-width: 13; stroke-linejoin: round; }
@media (hover: hover) { .pane:hover { fill: #fff3; } }

.clash { fill: none; stroke: var(--alarm); stroke-width: 8; stroke-linecap: round; animation: flare 0.3s 3 alternate; }
@keyframes flare { from { stroke: #fff; stroke-width: 14; } }

/* The pane that a message is about, and the numbers in a hint */
.remarked { fill: #ffe2a32e; stroke: var(--candle); stroke-width: 7; stroke-linejoin: round; animation: beckon 0.7s 4 alternate; }
.remarked.beneath { stroke-dasharray: 18 9; }
.tag rect { fill: var(--candle); stroke: var(--lead); stroke-width: 2; }
.tag text { fill: var(--lead); font: 700 22px var(--font-sans); text-anchor: middle; }
@keyframes beckon { to { fill: #ffe2a377; } }

/* Trials */
.step rect { stroke: var(--lead); stroke-width: 2; }
.step text { font: 700 19px var(--font-sans); letter-spacing: -0.5px; text-anchor: middle; }
.step:is(.ruby, .cobalt) :is(text, .mark) { fill: #fff; }
.step:is(.gold, .pearl) :is(text, .mark) { fill: #2b2430; }
.stuck { fill: #ff8a7a1f; stroke: var(--alarm); stroke-width: 7; stroke-linejoin: round; }
