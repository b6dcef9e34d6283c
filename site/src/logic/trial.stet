// A supposition, and the steps that follow from it. A trial is given the rules and the firm glass,
// which are all that the player can see. It never gets the puzzle, which has the answer.
import ./glass { Glass }
import ./refusal { Refusal }
import ./rules { Coloring, Move, Obstacle, Rules, blocks, completes, fits }
import ./solver { options }

pub type Trial {
  pub readonly rules: Rules,
  pub readonly firm: Coloring,
  pub readonly steps: List<Move>,
}
  claim is_sound(@rules, @firm, @steps)

// The firm glass leaves a trial somewhere to go, and each step could be taken in its turn.
spec fn is_sound(rules: Rules, firm: [Glass?], steps: [Move]) -> Bool {
  firm.size == rules.pane_count()
    and keeps_the_rules(rules, firm)
    and stuck_panes(rules, firm).is_empty()
    and every index, step in steps { can_take(rules, laid(firm, steps[..index]), step) }
}

// Whether no neighbors match, and no patch is crossed.
pub fn keeps_the_rules(rules: Rules, placed: [Glass?]) -> Bool {
  require placed.size == rules.pane_count()
  claim result == every pane, held in placed {
    if held is some(glass) { fits(rules, placed, Move { pane, glass }) }
  }

  for pane, held in placed {
    if held is some(glass) and rules.obstacle(placed, Move { pane, glass }) is not none {
      return false
    }
  }

  true
}

fn can_take(rules: Rules, placed: [Glass?], step: Move) -> Bool {
  require placed.size == rules.pane_count()

  step.pane < placed.size
    and placed[step.pane] is none
    and rules.obstacle(placed, step) is none
    and stuck_panes(rules, placed).is_empty()
}

// The empty panes that nothing fits.
pub fn stuck_panes(rules: Rules, placed: [Glass?]) -> List<Size> {
  require placed.size == rules.pane_count()
  claim every pane: Size {
    result.has(pane)
      == (pane < placed.size
        and placed[pane] is none
        and every glass: Glass { not fits(rules, placed, Move { pane, glass }) })
  }

  // Glass that's part of an answer leaves no pane stuck.
  claim every glasses: List<Glass> {
    if completes(rules, placed, glasses) { result.is_empty() }
  }

  panes: List<Size> = List.filled_by(placed.size, pane => pane)
  panes.filter(pane => placed[pane] is none and options(rules, placed, pane).is_empty())
}

// The firm glass, with these steps in its empty panes.
fn laid(firm: [Glass?], steps: [Move]) -> Coloring {
  List.filled_by(firm.size, pane => match steps.first_where(step => step.pane == pane) {
    some(step) => some(step.glass)
    none => firm[pane]
  })
}

pub fn Trial.of(rules: Rules, firm: [Glass?], steps: [Move]) -> Trial? {
  claim (result is not none) == is_sound(rules, firm, steps)
  claim if result is some(trial) {
    trial.rules == rules and trial.firm == firm and trial.steps == steps
  }

  if firm.size != rules.pane_count() or not keeps_the_rules(rules, firm) { return none }
  if not stuck_panes(rules, firm).is_empty() { return none }
  for index, step in steps {
    if not can_take(rules, laid(firm, steps[..index]), step) { return none }
  }

  Trial { rules, firm, steps }
}

// The glass that shows in each pane.
pub fn Trial.placed(self) -> Coloring {
  claim result.size == @firm.size
  claim every step in @steps { @firm[step.pane] is none and result[step.pane] == step.glass }
  claim every pane in 0..result.size {
    @steps.any(step => step.pane == pane) or result[pane] == @firm[pane]
  }

  // No step matches a neighbor, or crosses a patch.
  claim keeps_the_rules(@rules, result)

  proof steps_keep_the_rules(self, @steps.size)
  laid(@firm, @steps)
}

// The glass that showed when the trial had only its first `count` steps.
pub fn Trial.placed_after(self, count: Size) -> Coloring {
  require count <= @steps.size

  laid(@firm, @steps[..count])
}

// The index of the step that's in this pane.
pub fn Trial.step_in(self, pane: Size) -> Size? { @steps.find_where(step => step.pane == pane) }

// How many steps stay if this pane is changed.
pub fn Trial.steps_before(self, pane: Size) -> Size { @step_in(pane) else @steps.size }

// The trial is at a dead end if there are any.
pub fn Trial.stuck_panes(self) -> List<Size> { stuck_panes(@rules, @placed()) }

pub fn Trial.is_at_dead_end(self) -> Bool { not @stuck_panes().is_empty() }

// A step is judged by the firm glass and the earlier steps, since it takes the later ones out.
pub fn Trial.refusal(self, move: Move) -> Refusal? {
  require move.pane < @firm.size
  spec earlier = @placed_after(@steps_before(move.pane))
  spec is_further = @step_in(move.pane) is none
  claim (result is none)
    == (@firm[move.pane] is none
      and not (is_further and @is_at_dead_end())
      and fits(@rules, earlier, move))

  // The reason that's given is true.
  claim match result {
    some(:firm_glass) => @firm[move.pane] is not none
    some(:dead_end) => @is_at_dead_end()
    some(:blocked(refused, obstacle)) => refused == move and blocks(obstacle, @rules, earlier, move)
    some(_) => false
    none => true
  }

  if @firm[move.pane] is not none { return :firm_glass }
  if @step_in(move.pane) is none and @is_at_dead_end() { return :dead_end }
  :blocked(move, try @rules.obstacle(@placed_after(@steps_before(move.pane)), move))
}

// Takes a new step, or changes an old one.
pub fn Trial.put(edit self, move: Move) {
  require move.pane < @firm.size
  claim fails == (old @refusal(move) is not none)
  claim @rules == old @rules and @firm == old @firm
  claim @steps
    == if fails { old @steps } else { (old @steps)[..old @steps_before(move.pane)] + [move] }

  if @refusal(move) is some(refusal) { fail refusal }
  @steps.truncate(@steps_before(move.pane))
  @steps.push(move)
}

// Takes out the step in this pane, and those after it.
pub fn Trial.erase(edit self, pane: Size) {
  claim @rules == old @rules and @firm == old @firm
  claim @steps == (old @steps)[..old @steps_before(pane)]

  @steps.truncate(@steps_before(pane))
}

// The first step is the supposition, which is neither a guess nor forced.
pub fn Trial.is_guess(self, index: Size) -> Bool {
  require index < @steps.size
  spec step = @steps[index]
  claim result
    == (index > 0 and any glass: Glass {
      glass != step.glass and fits(@rules, @placed_after(index), Move { pane: step.pane, glass })
    })

  index > 0
    and options(@rules, @placed_after(index), @steps[index].pane)
      .any(it => it != @steps[index].glass)
}

pub fn Trial.guess_count(self) -> Size {
  List.filled_by(@steps.size, index => index).count(index => @is_guess(index))
}

// The first step, if it has led to a dead end with no guess on the way.
pub fn Trial.disproved(self) -> Move? {
  claim (result is not none)
    == (@is_at_dead_end() and every index in 0..@steps.size { not @is_guess(index) })
  claim if result is some(move) { move == @steps[0] and move.pane < @firm.size }

  // No answer that has the firm glass has this move.
  claim every glasses: List<Glass> {
    if result is some(move) and completes(@rules, @firm, glasses) {
      glasses[move.pane] != move.glass
    }
  }

  if not @is_at_dead_end() or @guess_count() > 0 { return none }
  prove every index in 0..@steps.size { not @is_guess(index) }
  prove every glasses: List<Glass> {
    if completes(@rules, @firm, glasses) and glasses[@steps[0].pane] == @steps[0].glass {
      completes(@rules, @placed_after(@steps.size), glasses)
    }
  } by {
    if completes(@rules, @firm, glasses) and glasses[@steps[0].pane] == @steps[0].glass {
      forced_steps_follow_from_the_first(self, @steps.size, glasses)
    }
  }

  @steps[0]
}

proof fn a_step_fills_one_pane(trial: Trial, index: Size) {
  require index < trial.steps.size

  spec step = trial.steps[index]
  spec before = trial.placed_after(index)
  claim step.pane < before.size and before[step.pane] is none and fits(trial.rules, before, step)
  claim every pane, held in trial.placed_after(index + 1) {
    held == if pane == step.pane { some(step.glass) } else { before[pane] }
  }
}

proof fn steps_keep_the_rules(trial: Trial, count: Size) {
  require count <= trial.steps.size
  claim keeps_the_rules(trial.rules, trial.placed_after(count))

  if count > 0 {
    steps_keep_the_rules(trial, count - 1)
    a_step_fills_one_pane(trial, count - 1)
  }
}

// An answer that has the firm glass and the first step has each forced step too.
proof fn forced_steps_follow_from_the_first(trial: Trial, count: Size, glasses: [Glass]) {
  require 1 <= count <= trial.steps.size and every index in 0..count { not trial.is_guess(index) }
  require completes(trial.rules, trial.firm, glasses)
  require glasses[trial.steps[0].pane] == trial.steps[0].glass
  claim completes(trial.rules, trial.placed_after(count), glasses)

  a_step_fills_one_pane(trial, count - 1)
  if count > 1 {
    forced_steps_follow_from_the_first(trial, count - 1, glasses)
    spec pane = trial.steps[count - 1].pane
    prove options(trial.rules, trial.placed_after(count - 1), pane).has(glasses[pane])
  }
}
