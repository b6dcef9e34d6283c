.glasses { display: grid; grid-template-columns: repeat(5, 1fr); gap: 0.2rem; }

.glasses button {
  display: grid;
  justify-items: center;
  gap: 0.2rem;
  padding: 0.45rem 0 0.35rem;
  border-radius: var(--radius);
  font-size: 0.8rem;
  color: var(--muted-foreground);
}

.glasses button > :is(svg, .eraser) { width: 2.7rem; height: 2.7rem; }
.glasses .eraser { display: grid; place-items: center; font-size: 1.4rem; }
.glasses button:hover { background: #ffffff0d; }
.glasses button[aria-pressed="true"] { background: #ffffff14; box-shadow: inset 0 0 0 2px var(--candle); color: #fff; }

.buttons { display: flex; flex-wrap: wrap; align-items: center; gap: 0.5rem 0.4rem; }
.buttons > :is(button, .segmented), .segmented button { flex: auto; }
.corrections { display: flex; }

/* The column has room for Front, Back, Notes, Trial and Hint in one row, but not for their icons. */
@media (orientation: landscape) {
  .buttons > button > svg { display: none; }
  .buttons > button, .segmented button { padding-inline: 0.35rem; }
}

.message { min-height: 5.6rem; padding: 0.7rem 0.85rem; border-radius: var(--radius); background: #ffffff0b; }
.message :is(.refusal, .dead-end) { color: var(--alarm); }

.patches h2 { margin-bottom: 0.5rem; font-size: 1.1rem; font-weight: 500; color: var(--candle); }
.patches ul { display: grid; grid-template-columns: repeat(auto-fill, minmax(8.8rem, 1fr)); gap: 0.3rem 0.2rem; margin: 0; padding: 0; }
.patches li { display: flex; align-items: center; gap: 0.35rem; margin: 0; line-height: 1.25; }
.patches li > svg { flex: none; width: 2.9rem; }
.patches b { font-weight: 500; }
.patches small { display: block; color: var(--muted-foreground); white-space: nowrap; }

.notes[aria-pressed="true"] { background: var(--candle); color: var(--night); }

.rail {
  position: absolute;
  top: clamp(104%, 96% + 1.4rem, 105%); /* The glass ends at 95%, and its light begins at 114%. */
  left: 50%;
  z-index: 2;
  translate: -50% -50%;
  display: flex;
  align-items: center;
  gap: 0.4rem;
  padding: 0.15rem 0.6rem;
  border: 1px solid #ffe2a333;
  border-radius: 2rem;
  background: #101018d9;
}

.rail button { padding: 0.45rem 0.5rem; color: var(--muted-foreground); }
.rail button:is(:hover, [aria-pressed="true"]) { color: var(--candle); }
.rail input { width: 8rem; accent-color: var(--candle); cursor: ew-resize; }
.finished .rail button { padding-block: 0.25rem; }

.finale b { display: block; font: 1.25rem var(--font-heading); color: var(--candle); }
.message button { margin-top: 0.6rem; }
.message:has(.endings) p { margin: 0 0 0.2rem; }
.endings { display: flex; flex-wrap: wrap; column-gap: 0.4rem; }
.message ul { margin: 0; padding: 0; list-style: none; }
.message li + li { margin-top: 0.25rem; }

/* High contrast leaves a picked button's own colors alone, so these have to beat them all. */
@media (forced-colors: active) {
  button:is([aria-pressed="true"], [aria-current]) {
    background: Highlight !important;
    color: HighlightText !important;
    box-shadow: none !important;
  }
}
