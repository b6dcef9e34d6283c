// A trial's button, what the page says about it, and its marks on the panes.
import icons { Icon }
import ../game
import ../geometry/pattern { Side }
import ../keys
import ../logic/rules { Move }
import ../logic/trial { Trial }
import ../words
import ./hints { SpokenName }
import ./svg
import ./symbols { Mark }

pub view TrialButton() {
  <button
    disabled={game.is_finished or game.is_in_trial}
    on.click={keys.open_trial(is_by_key: event.click_count == 0)}
  >
    <Icon name={icons.flask_conical}/>
    "Trial"
  </button>
}

pub view NothingFits(panes: [Size]) {
  live names = panes.map(pane => words.pane_name(game.design.pattern, pane)).join(", ")

  if panes.size == 1 {
    "nothing fits the outlined pane"
  } else {
    "nothing fits the {panes.size} outlined panes"
  }
  <span class="sr-only">" ({@names})"</span>
  "."
}

pub view LastStep(trial: Trial) {
  <p>
    if trial.steps.last() is some(step) {
      number = trial.steps.size
      "Step {number}"
      <SpokenName pane={step.pane}/>
      if number == 1 {
        " supposes {step.glass.name}."
      } else if trial.is_guess(number - 1) {
        " is a guess: another glass fitted too."
      } else {
        " is forced: only {step.glass.name} fitted."
      }
    } else {
      "A trial is open. Suppose a glass for an empty pane, and follow what it forces."
    }
  </p>
}

pub view DeadEnd(trial: Trial) {
  <p>
    <b class="dead-end">"Dead end:"</b>
    " "
    <NothingFits panes={game.stuck_panes}/>
    match trial.guess_count() {
      0 => {}
      1 => " The guess may be to blame."
      else => " One of the guesses may be to blame."
    }
  </p>
}

// The caution doesn't depend on whether the glass is right, which would give the answer away.
pub view RuledOut(move: Move) {
  <p>
    "{words.capitalized(move.glass.name)} is ruled out for the outlined pane"
    <SpokenName pane={move.pane}/>
    "."
    if game.board.colored_count() > 0 { " That holds only if the glass you've put in is right." }
  </p>
}

pub view Endings(trial: Trial) {
  <div class="endings">
    <button
      class="small"
      disabled={trial.is_at_dead_end()}
      on.click={
        game.press(:keep_trial)
        hand_on_focus(event)
      }
    >
      "Keep it"
    </button>
    <button
      class="small"
      on.click={
        game.press(:drop_trial)
        hand_on_focus(event)
      }
    >
      "Drop it"
    </button>
    if trial.disproved() is some(move) {
      // The focus has a screen reader say the pane's new notes.
      <button
        class="small primary"
        on.click={
          game.press(:rule_out)
          keys.focus(move.pane)
        }
      >
        "Rule it out"
      </button>
    }
  </div>
}

// A button that ends a trial goes away, and would take the keys' focus with it.
fn hand_on_focus(click: PointerEvent) {
  if click.click_count == 0 { keys.return_to_window() }
}

pub view StuckMarks(side: Side) {
  live pattern = game.design.pattern

  for pane in game.stuck_panes if @pattern.side_of(pane) == side key pane {
    <path class="stuck" d={svg.path(@pattern.outline_of(pane))}/>
  }
}

// A step is a square with a number, where firm glass is a disc.
pub view StepTile(trial: Trial, index: Size) {
  step = trial.steps.get(index) else return

  <g class="step {step.glass.name}">
    <rect x="-19" y="-20" width="38" height="40" rx="6" fill={step.glass.color}/>
    <text y="-2.5">"{index + 1}{if trial.is_guess(index) { "?" } else { "" }}"</text>
    <Mark glass={step.glass} y={9.0} scale={0.9}/>
  </g>
}
