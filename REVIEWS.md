# Reviews

## 2027-01-09, at fcba8de
**No bug was found.** The built site was played in Chromium alone, with no real phone or screen reader.

### What was tried
- **All 54 windows,** read from the drawing and solved by a separate solver. Each has one answer, and the neighbors that a screen reader hears are the ones that are drawn.
- **300 random actions on each window,** beside a separate model: glass, notes, erasing, hints, trials, Rule it out, Undo, Redo and reloads. The page always agreed. A copy of the hint's reasoning also finished each window from 100,000 random sets of right glass, and never had to guess.
- **Saving:** two tabs, a frozen tab, a page that's come back to by Back, full and blocked storage, a save that's cut short or edited, a killed browser, and odd addresses.
- **Controls:** double clicks and taps on six screens, Enter held on a button, keys while a dialog is open, half-finished drags of the slider, a trial of 37 steps, and a dead end on the smallest screens.

### For the owner to decide
Each of these was seen, and could cost a player some work. The worst is first.
1. **A browser that's killed loses the latest moves, with no warning.** In a new Rose 1, color 20 panes, one every two seconds. Wait ten seconds, kill Chromium and start it again: 3 panes are colored. Closing it normally keeps the work. The delay is the browser's own, and `stet doc PAGES.saving` puts it at up to a minute. Should work outlast a crash?
2. **One flaw in the save empties all 54 windows, with no warning.** Color a pane in Chapel 2, cut the last character off the saved text, and reload: Chapel 2 is empty. It's the same if Chapel 1's saved trial is given a step in pane -1, or of green glass. The README's Limits admit this, and no way was found to reach it by playing. Should the page say so, or keep the windows that it can read?
3. **Rule it out can rule out the right glass if a firm one is wrong, and doesn't say so.** In a new Chapel 1, put ruby in front pane 3, which gets no cross. Open a trial, suppose gold in front pane 4, and press Rule it out. That pane's one note is cobalt, though its answer is gold. The note stays after a hint has taken the ruby out. Should the page say that it relies on the firm glass?
4. **Erase wipes notes that can't be seen.** In a new Chapel 1, note ruby and gold in front pane 3, slide the sheets together, and erase that pane. It looks empty before and after, and the message doesn't change, but both notes are gone. Should hidden notes be safe from Erase?
5. **A tab that has missed another's save overwrites it.** With an empty Chapel 1 open, save ruby and pearl in front panes 1 and 2 without the tab hearing of it, and then put cobalt in front pane 3. After a reload, only the cobalt is left. This had to be staged, since a frozen tab and one that came back by Back both caught up. Should ordinary moves catch up first, as a trial's do?
6. **A trial's step clears no notes until it's kept,** where the ticket says "whenever a glass is put in a pane". In a new Chapel 1, note ruby in front pane 3, open a trial and put ruby in front pane 1. The note shows until Keep it. The README gives this as a decision. Is it the one that's wanted?

## 2027-01-09, a second review, at db4c504
**One small bug was found.** It loses no work. The built site was played in Chromium alone, with no real phone or screen reader.

### The bug
**A hint's explanation can come with no pane outlined.**
- **Input:** In a new Chapel 1, with the sheets together, click Hint, which outlines back pane 1. Click Front, to look at the other half of its patches. Then click Explain, or Hint again.
- **The right answer:** The explanation comes with back pane 1 outlined and in sight, as it does if that last press is the key H. The ticket in ba2366c has it as a rule that must hold: "A hint can be read in full, with its pane in sight". It asks for that at each stage.
- **What it did:** At 1280 by 800, the front sheet stays on top, and nothing is outlined. The message reads "Not ruby: patch B is gold + pearl. Not cobalt or pearl: patch A is ruby + gold.", and offers "Make it gold". Nothing on the screen says which pane, or which sheet, "it" is.
- **By the keyboard, it happens without choosing a sheet.** In a new Chapel 1, press H four times, which outlines front pane 1. Tab forward to Explain, and press Enter. The back sheet is now on top, and "Make it ruby" shows with nothing outlined. Tabbing to "Take it out" hides a wrong front pane's outline too.

### What was tried
- **Where a click lands:** five points in every pane of all 54 windows, on six screens from 320 by 568 to 2560 by 400, with the sheets together and apart. Each hit its own pane.
- **Every hint that it takes to finish the 54 windows,** at 320 by 568 and 568 by 320, with the sheets apart and motion reduced. The words and the pane were always in sight. Rose 12's dead end was also played and ruled out by touch on both.
- **All 54 in one sitting,** by Next from Lancet 7, to the last window's message. Then a reload, Start over and Undo.
- **6,200 random clicks, keys and resizes,** dialogs included. There was no error, and a reload after every 200 gave back the same panes.
- **Hosting:** folders with spaces and accents, a renamed page, extra parts in the address, and a processor six times slower.
- **Storage that fills up during play,** through a trial and a change of window. The page warns, and saves all of the work at the next move once there's room.
- **Keys and display:** Caps Lock, the number pad, the slider by keys, text half as large again, and no color vision. With simulated Russian keys, E does nothing, though Undo works. DevTools' automatic dark mode washes out the badges in the list of patches, but starting Chromium with its flags for that mode didn't.

### For the owner to decide
1. **A slip that's taken out again still costs right notes, and they can go unseen.** In a new Chapel 1, note ruby, gold and pearl in front pane 1, and slide the sheets together. Click ruby into front pane 3, and click again to take it out. Front pane 1 has lost ruby, which is its answer, and nothing showed or said so. Suppose gold there and press Rule it out: the one note left is pearl, although there's no wrong glass in the window. The ticket asks that erasing bring no note back, and the README admits that a wrong glass can clear a right note. Should How to play say that only Undo brings them back?
