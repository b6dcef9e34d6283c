/* On a tall screen, the page scrolls, and the controls stay at the bottom. */
@media (orientation: portrait) {
  /* A pane is scrolled clear of the controls, which are tallest with a hint or a trial. */
  .pane { scroll-margin-block: 1rem 18rem; }
  .game:has(.message li, .endings) .pane { scroll-margin-bottom: 23rem; }

  .game { display: flex; flex-direction: column; }
  h1 { font-size: clamp(1rem, 4.8vw, 1.6rem); }

  .stage {
    --size: min(96vw, 46dvh);
    flex: 1 0 auto;
    height: calc(var(--size) * (1.6 + 0.6 * var(--apart)));
    transition: height var(--glide);
  }

  .window { --size: inherit; top: calc(0.04 * var(--size)); }

  .patches { order: 1; padding: 0.8rem; }

  .bench {
    order: 2;
    position: sticky;
    bottom: 0;
    z-index: 3;
    border-top: 1px solid #ffffff1c;
    background: var(--night);
  }

  .message { order: -1; }
  .buttons > :is(button, .segmented) { flex: none; }
  .corrections { margin-inline-start: auto; }

  /* The glass is put away at the end, to uncover the floor. */
  .game:has(.finished) :is(.glasses, .patches) { display: none; }
  .message:has(.finale) { display: flex; align-items: center; justify-content: space-between; gap: 0.5rem; }
  .message:has(.finale) > * { margin: 0.2rem 0; }
  .message .primary { flex: none; }
  .finale b { font-size: min(5vw, 1.25rem); }

  /* The view draws back until the window and its light fit above the controls. */
  .game:has(.finished:not(.apart)) { height: 100dvh; }
  .stage.finished:not(.apart) { flex-basis: 0; min-height: 0; }
  .finished:not(.apart) .window { --size: min(var(--widest, 96vw), 46dvh, 64cqh); }
}

/* On a narrow phone, the buttons share what room there is, so that they need no further row. */
@media (orientation: portrait) and (max-width: 25rem) {
  .buttons { column-gap: 0.2rem; }
  .buttons button { padding-inline: 0.3rem; }
  .buttons > :is(button, .segmented) { flex: auto; }
}

/* On a small phone, it takes in the light's whole width too. */
@media (orientation: portrait) and (max-height: 44rem) {
  .finished { --widest: 65vw; }
}
