dialog { background: #191823; }
dialog h2 { font: 500 1.5rem var(--font-heading); color: var(--candle); }
dialog.gallery { width: min(52rem, 100vw - 1rem); max-width: none; }

.miniatures { display: grid; grid-template-columns: repeat(6, 1fr); gap: 0.3rem; margin-top: 0.75rem; }
.miniatures button { display: grid; justify-items: center; padding: 0.3rem; border-radius: var(--radius); color: var(--muted-foreground); }
.miniatures button:hover { background: #ffffff10; }
.miniatures button[aria-current] { box-shadow: inset 0 0 0 2px var(--candle); }
.miniatures svg { width: 100%; height: auto; overflow: visible; }
.miniatures .lead { stroke-width: 8; opacity: 1; }
.miniatures .lit { color: var(--candle); }
.miniatures .lit svg { filter: drop-shadow(0 0 8px #ffdf9e77); }

@media (max-width: 36rem) {
  .miniatures { grid-template-columns: repeat(3, 1fr); }
}

dialog.help { width: min(40rem, 100vw - 1rem); max-width: none; }
.help h3 { margin-top: 0.6rem; font-size: 1.1rem; font-weight: 500; color: var(--candle); }
.help .shortcuts { display: grid; grid-template-columns: repeat(auto-fill, minmax(15rem, 1fr)); column-gap: 2rem; }
.chart { display: grid; grid-template-columns: repeat(auto-fill, minmax(6.2rem, 1fr)); gap: 0.7rem 0.3rem; padding: 0; }
.chart li { display: grid; justify-items: center; margin: 0; line-height: 1.3; }
.chart svg { width: 4rem; margin-bottom: 0.25rem; }
.chart b { font-weight: 500; }
.chart small { color: var(--muted-foreground); }
