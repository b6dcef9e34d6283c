/* Upright, or on a phone on its side, the controls close up to leave room for the message. */
@media (orientation: portrait), (max-height: 30rem) {
  .game > header { flex-wrap: nowrap; padding: 0.4rem 0.4rem 0.4rem 0.8rem; }
  .game > header button { flex: none; }
  h1 { margin: 0; font-size: 1rem; }

  .bench { gap: 0.4rem; padding: 0.4rem 0.6rem max(0.4rem, env(safe-area-inset-bottom)); }
  .message { min-height: 0; padding: 0.1rem 0.2rem; background: none; font-size: 0.85rem; line-height: 1.35; }
  .message button { margin-top: 0.3rem; }
  .glasses button { padding: 0.25rem 0 0.15rem; gap: 0; }
  .glasses button > :is(svg, .eraser) { width: 2.3rem; height: 2.3rem; }
}

/* A phone, either way up. */
@media (max-width: 30rem), (max-height: 30rem) {
  .rail { padding-block: 0; font-size: 0.85rem; }
  .rail input { width: 6rem; }
  /* Only a screen reader gets the words beside these icons. */
  .word { position: absolute; width: 1px; overflow: hidden; clip-path: inset(50%); white-space: nowrap; }
  .buttons { column-gap: 0.25rem; }
  .buttons > button > svg { display: none; }
  .buttons button { padding-inline: 0.55rem; font-size: 0.85rem; }
  .corrections button { min-width: 2.3rem; }
}

/* On its side, Undo and its neighbors have a row to themselves, with room for their words. */
@media (orientation: landscape) and (max-height: 30rem) {
  .game > header { padding-bottom: 0; }
  .buttons { row-gap: 0; }
  .corrections .word { all: unset; }
  .patches { padding-inline: 0.8rem; }
}
