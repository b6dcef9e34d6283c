// A hint comes in two parts. The first only points at a pane, and the second gives the reasoning.
import icons { Icon }
import ../game
import ../geometry/pattern { Side }
import ../logic/hint { Hint, Deduction }
import ../words
import ./svg

pub view HintButton() {
  <button disabled={game.is_finished or game.is_in_trial} on.click={game.ask_for_hint()}>
    <Icon name={icons.lightbulb}/>
    "Hint"
  </button>
}

pub view Nudge(hint: Hint) {
  <p>
    "The outlined pane on the {game.design.pattern.side_of(hint.pane()).name} sheet"
    <SpokenName pane={hint.pane()}/>
    match hint {
      :mistake(_) => " has the wrong glass."
      :deduction(_) => " can be worked out now."
    }
  </p>
}

pub view Explanation(deduction: Deduction) {
  <p class="sr-only">"About {words.pane_name(game.design.pattern, deduction.move.pane)}."</p>
  <ul>
    for line, sentence in words.objections(deduction, game.board.puzzle.rules) key line {
      <li>
        for i, phrase in sentence key i {
          match phrase {
            :plain(text) => "{text}"
            :pane(pane) => {
              "{words.tag(deduction, pane)}"
              <SpokenName pane={pane}/>
            }
          }
        }
      </li>
    }
  </ul>
}

// A screen reader can't find an outline or a number on the drawing.
pub view SpokenName(pane: Size) {
  <span class="sr-only">" ({words.pane_name(game.design.pattern, pane)})"</span>
}

// One button serves every stage, so that it keeps the focus.
pub view GoOn() {
  live label: Text? = match game.remark {
    some(:nudge(:mistake(_))) => "Take it out"
    some(:nudge(:deduction(_))) => "Explain"
    some(:explanation(deduction)) => "Make it {deduction.move.glass.name}"
    else => none
  }

  // Tabbing here passes the other sheet, and turns to it. A pointer's press mustn't scroll the
  // page, which could take the button from under it.
  fn show_hint() {
    if Window.find("#go-on:active", "id").is_empty() { game.point_out_remark() }
  }

  if @label is some(label) {
    <button id="go-on" class="small" on.focus={show_hint()} on.click={game.ask_for_hint()}>
      {label}
    </button>
  }
}

// Numbers the other panes that an explanation mentions.
pub view HintTags(side: Side) {
  live pattern = game.design.pattern
  live mentioned: List<Size> = if game.remark is some(:explanation(deduction)) {
    deduction.panes_mentioned()
  } else {
    []
  }

  for i, pane in @mentioned if @pattern.side_of(pane) == side key pane {
    <g class="tag" data-pane={pane} transform={svg.moved_to(game.design.labels[pane])}>
      <rect x="-19" y="-19" width="38" height="38" rx="8"/>
      <text y="8">"#{i + 1}"</text>
    </g>
  }
}
