/* On a tall screen, the page scrolls, and the controls stay at the bottom. */
@media (orientation: portrait) {
  /* A pane is scrolled clear of the controls, which are tallest while they explain a hint. */
  .pane { scroll-margin-block: 1rem 18rem; }
  .game:has(.message li) .pane { scroll-margin-bottom: 23rem; }

  .game { display: flex; flex-direction: column; height: auto; min-height: 100dvh; }
  .game > header { flex-wrap: nowrap; padding: 0.4rem 0.4rem 0.4rem 0.8rem; }
  .game > header button { flex: none; }
  h1 { margin: 0; font-size: clamp(1rem, 4.8vw, 1.6rem); }

  .stage {
    --size: min(96vw, 46dvh);
    flex: 1 0 auto;
    height: calc(var(--size) * (1.6 + 0.6 * var(--apart)));
    transition: height var(--glide);
  }

  .window { --size: inherit; top: calc(0.04 * var(--size)); }

  .patches { order: 1; padding: 0.8rem; }

  .bench {
    order: 2;
    position: sticky;
    bottom: 0;
    z-index: 3;
    gap: 0.4rem;
    padding: 0.4rem 0.6rem max(0.4rem, env(safe-area-inset-bottom));
    border-top: 1px solid #ffffff1c;
    background: var(--night);
  }

  .message { order: -1; min-height: 0; padding: 0.1rem 0.2rem; background: none; font-size: 0.85rem; line-height: 1.35; }
  .message button { margin-top: 0.3rem; }
  .glasses button { padding: 0.25rem 0 0.15rem; gap: 0; }
  .glasses button > :is(svg, .eraser) { width: 2.3rem; height: 2.3rem; }
  .buttons > button { flex: none; }
  .corrections { margin-inline-start: auto; }

  /* The glass is put away at the end, to uncover the floor. */
  .game:has(.finished) :is(.glasses, .patches) { display: none; }
  .message:has(.finale) { display: flex; align-items: center; justify-content: space-between; gap: 0.5rem; }
  .message:has(.finale) > * { margin: 0.2rem 0; }
  .message .primary { flex: none; }
}

@media (max-width: 30rem) {
  .rail { padding-block: 0; font-size: 0.85rem; }
  .rail input { width: 6rem; }
  /* Only a screen reader gets the words beside these icons. */
  .word { position: absolute; width: 1px; overflow: hidden; clip-path: inset(50%); white-space: nowrap; }
  .buttons { column-gap: 0.25rem; }
  .buttons > button > svg { display: none; }
  .buttons button { padding-inline: 0.55rem; font-size: 0.85rem; }
  .corrections button { min-width: 2.3rem; }
}

/* On a short screen, the whole column of controls scrolls past the stage. */
@media (orientation: landscape) and (max-height: 40rem) {
  .game { height: auto; min-height: 100dvh; }
  .stage { position: sticky; top: 0; height: 100dvh; }
}
