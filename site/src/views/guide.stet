// The words beside the window: what just happened, and what the patches ask for.
import ../game
import ../saves
import ../sheets
import ../words
import ./hints { Explanation, GoOn, Nudge }
import ./refusals { RefusalMessage }
import ./symbols { Badge }
import ./trials

pub view Message() {
  <div id="message" class="message" role="status">
    match game.remark {
      some(:refusal(refusal)) => <RefusalMessage refusal={refusal}/>
      some(:nudge(hint)) => <Nudge hint={hint}/>
      some(:explanation(deduction)) => <Explanation deduction={deduction}/>
      some(:ruled_out(move)) => <trials.RuledOut move={move}/>
      _ if game.board.trial is some(open) => <trials.LastStep trial={open}/>
      _ if game.is_finished => <Finale/>
      none | some(:settled(_)) => <p>{advice()}</p>
    }
    <GoOn/>
    if game.board.trial is some(open) {
      if open.is_at_dead_end() { <trials.DeadEnd trial={open}/> }
      <trials.Endings trial={open}/>
    }
  </div>
}

view Finale() {
  <p class="finale"><b>"The sun comes through."</b>" Every pane and every blend is right."</p>
  if saves.next_window is some(next) {
    <button class="primary" on.click={game.open(next)}>"Next: {words.window_title(next)}"</button>
  } else {
    <p>"That was the last dark window. You've lit them all."</p>
  }
}

fn advice() -> Text {
  (colored, total) = (game.board.colored_count(), game.board.placed.size)
  on_top = game.design.pattern.panes_of(sheets.top)
  if sheets.is_noting {
    "Pick a glass, and mark the empty panes that it might go in. Notes show while the sheets are apart."
  } else if colored == 0 {
    "Pick a glass, then a pane. Color both sheets so that panes sharing an edge differ. A patch shows two glasses, but not which sheet has which."
  } else if colored == total {
    "Every pane has its glass, but a patch isn't the right blend yet. Look for the cross."
  } else if not sheets.is_apart and on_top.all(pane => game.board.placed[pane] is not none) {
    "This sheet is full. Turn to the {sheets.top.other().name}, or slide the two apart."
  } else {
    "{colored} of {total} panes colored."
  }
}

pub view PatchList() {
  <section class="patches">
    <h2>"Patches"</h2>
    <ul>
      for index, clue in game.board.puzzle.rules.clues key index {
        standing = game.shown.standing(clue)
        <li class="clue {standing.name}">
          <svg viewBox="-26 -26 52 52" aria-hidden="true">
            <Badge blend={clue.blend} letter={words.patch_letter(index)} standing={standing}/>
          </svg>
          <div>
            <b>
              <span class="sr-only">"{words.patch_letter(index)}: "</span>
              {words.capitalized(clue.blend.name)}
            </b>
            <small>{words.recipe(clue.blend)}</small>
            if standing != :open { <span class="sr-only">{standing.name}</span> }
          </div>
        </li>
      }
    </ul>
  </section>
}
