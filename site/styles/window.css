/* The window is a stack of square drawings, with the sheets on top. */
.window {
  --size: min(49cqw, 62cqh);
  position: absolute;
  top: calc(50cqh - 0.74 * var(--size));
  left: calc(50cqw - 0.5 * var(--size));
  width: var(--size);
  height: var(--size);
}

.layer { position: absolute; inset: 0; width: 100%; height: 100%; overflow: visible; pointer-events: none; }
.textures { position: absolute; width: 0; height: 0; }

/* Glass */
.unglazed { fill: var(--unglazed); }
.tint { opacity: 0.45; }
.grain { filter: url(#grain); }

/* Lead. The sheet that's underneath shows as thin lines. */
.lead, .rim { fill: none; stroke: var(--lead); stroke-linejoin: round; }
.lead { stroke-width: 2; opacity: 0.6; }
.rim { stroke-width: 11; }
.sheet.active { z-index: 1; }
.sheet.active .lead { stroke-width: 6.5; opacity: 1; }
.sheet:not(.active) .signs { opacity: 0; }

/* Symbols are drawn in a light shade of their glass, so that they show on a dark ground. */
.mark.ruby { fill: #ff6678; }
.mark.gold { fill: #ffcc3d; }
.mark.cobalt { fill: #74a0ff; }
.mark.pearl { fill: #f4f4fa; }

.clue .disc { fill: var(--lead); stroke-width: 3; }
.clue text { fill: #fff; font: 700 12px var(--font-sans); text-anchor: middle; }
