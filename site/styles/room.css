.floor { fill: #3a3643; }
.tiles { fill: #2b2833; }
.skirting { fill: #24222d; }

.stonework { opacity: calc(1 - var(--apart)); }
.hood { fill: #5a5566; stroke: #1d1b25; stroke-width: 3; }
.joints { fill: none; stroke: #2f2c39; stroke-width: 2.5; }
.reveal { fill: #403c4b; stroke: #736d80; stroke-width: 2; }

.gleam { fill: #b9c8f0; opacity: calc(0.09 * (1 - var(--apart))); filter: blur(6px); }

/* The sun comes out a moment after the sheets have closed. */
.sunlight, .shafts { mix-blend-mode: screen; opacity: calc(1 - var(--apart)); }
.sunlight { filter: blur(2px) saturate(1.35) drop-shadow(0 0 22px #ffe9c055); }
.sunlight g { animation: spill 2.6s 0.5s ease-out backwards; transform-box: fill-box; transform-origin: top; }
.sunlight path { fill-opacity: 0.7; stroke: #000; stroke-width: 3; stroke-linejoin: round; }
.shafts { filter: blur(7px); animation: dawn 2.6s 0.5s backwards; }
.shafts path { opacity: 0.1; }

.finished .blends { filter: saturate(1.1) drop-shadow(0 0 38px #ffdf9e88); transition: filter 2s 0.4s, opacity var(--glide); }
.finished .glazing .signs { opacity: var(--apart); }
.finished .glazing .lead { stroke-width: calc(4.5px + 2px * var(--apart)); opacity: 1; }
.finished .glazing .pane { pointer-events: none; }

@keyframes spill { from { scale: 1 0.05; opacity: 0; } }
@keyframes dawn { from { opacity: 0; } }

@media (prefers-reduced-motion: reduce) {
  .stage, .stage * { animation: none !important; transition: none !important; }
}
