/* The stage fills the screen, with a column of controls beside it. */
.game {
  display: grid;
  grid-template: "stage header" auto "stage panel" minmax(0, 1fr) / minmax(0, 1fr) 20.5rem;
  height: 100dvh;
  background: var(--night);
}

.game > header { grid-area: header; padding: 1.25rem 1.25rem 0; }
h1 { font-size: 1.7rem; font-weight: 500; color: var(--candle); }

.stage { grid-area: stage; position: relative; overflow: clip; container-type: size; }
