dialog { color-scheme: dark; }
dialog h2 { font-size: 1.4rem; font-weight: 500; color: var(--candle); }
dialog.gallery { width: min(52rem, 100vw - 1rem); max-width: none; }

.miniatures { display: grid; grid-template-columns: repeat(6, 1fr); gap: 0.3rem; margin-top: 0.75rem; }
.miniatures button { display: grid; justify-items: center; padding: 0.3rem; border-radius: var(--radius); color: var(--muted-foreground); }
.miniatures button:hover { background: #ffffff10; }
.miniatures button[aria-current] { box-shadow: inset 0 0 0 2px var(--candle); }
.miniatures svg { width: 100%; height: auto; overflow: visible; }
.miniatures .lead { stroke-width: 8; opacity: 1; }
.miniatures .lit { color: var(--candle); }
.miniatures .lit svg { filter: drop-shadow(0 0 8px #ffdf9e77); }

@media (max-width: 36rem) {
  .miniatures { grid-template-columns: repeat(3, 1fr); }
}
