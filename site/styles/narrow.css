/* Where two sheets side by side would be too small to read, the back one slides down. */
@media (orientation: portrait), (width < 50rem) {
  .glazing.front { translate: 0 calc(-4% * var(--apart)); }
  .glazing.back { translate: 0 calc(112% * var(--apart)); }
  .caption { translate: -240px -550px; font-size: 28px; }
}

/* With the controls at its side, the stage scrolls by itself, and they stay in reach. */
@media (orientation: landscape) and (width < 50rem) {
  .game { grid-template-columns: minmax(16rem, 1fr) minmax(0, 21rem); }
  .corrections { flex-wrap: wrap; }
  .stage { overflow: hidden auto; scrollbar-width: thin; }
  .window { --size: min(96cqw, 72cqh, 18rem); top: max(0.04 * var(--size), 50cqh - 1.08 * var(--size)); }
  .finished .window { --size: max(var(--smallest), min(80cqw, 62cqh, 18rem)); }
  .pane { scroll-margin-block: 1rem; }
  .rail { padding: 0 0.3rem; font-size: 0.85rem; }
  .rail input { width: 25cqw; }

  /* In the middle, its yes would be under the second half of a double tap on Start over. */
  dialog.confirm { width: 16rem; margin-inline-start: 0.5rem; }
}
