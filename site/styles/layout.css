/* The stage fills the screen, with a column of controls beside it. */
.game {
  display: grid;
  grid-template: "stage header" auto "stage bench" auto "stage patches" minmax(0, 1fr) / minmax(0, 1fr) 21rem;
  min-height: 100dvh;
  background: var(--night);
}

.game > header { grid-area: header; display: flex; flex-wrap: wrap; align-items: center; gap: 0.6rem 0.3rem; padding: 1.25rem 1.25rem 0; }
h1 { width: 100%; font-size: 1.7rem; font-weight: 500; color: var(--candle); }

.stage { grid-area: stage; position: relative; overflow: clip; container-type: size; }
.bench { grid-area: bench; display: grid; gap: 0.9rem; padding: 1rem 1.25rem; }
/* This is positioned so that it also holds the words that only a screen reader gets. */
.patches { grid-area: patches; position: relative; overflow-y: auto; padding: 0 1.25rem 1rem; }

/* If the page has to scroll to show a message, the stage stays where it is. */
@media (orientation: landscape) {
  .stage { position: sticky; top: 0; height: 100dvh; }
  .message { scroll-margin-block: 0.4rem; }
}

/* Given the height, the patches scroll by themselves. Otherwise the whole column does. */
@media (orientation: landscape) and (height > 40rem) {
  .patches { contain: size; }
}
