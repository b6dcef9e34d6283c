import ../catalog
import ../design { Design }
import ./board { Board }
import ./hint { hint_for }
import ./samples { small_rules }

fn trial_of(rules: Rules, steps: [(Size, Glass)]) -> Trial {
  moves = steps.map(((pane, glass)) => Move { pane, glass })
  Trial.of(rules, rules.blank(), moves) else panic("each of these steps fits")
}

// Three panes in a row, where the middle one is in a green patch.
fn row() -> Rules {
  Rules(4, [(0, 1), (1, 2)]).with_clues([rules.Clue { front: 1, back: 3, blend: :green }])
}

test "no trial opens on a crossed patch, or on an empty pane that nothing fits" {
  expect Trial.of(row(), [none, :ruby, none, none], []) is none
  expect Trial.of(row(), [:gold, none, :cobalt, none], []) is none
  expect stuck_panes(row(), [:gold, none, :cobalt, none]) == [1]
  expect Trial.of(row(), [:gold, none, :gold, none], []) is not none
}

test "a step has to fit the firm glass and the earlier steps" {
  var trial = Trial.of(row(), [:gold, none, none, none], []) else panic("it opens")
  trial.put(Move { pane: 3, glass: :gold })
  (ruby, gold) = (Move { pane: 1, glass: :ruby }, Move { pane: 1, glass: :gold })
  expect trial.refusal(Move { pane: 0, glass: :ruby }) == some(:firm_glass)
  expect trial.refusal(ruby) == some(:blocked(ruby, :clue(0)))
  expect trial.refusal(gold) == some(:blocked(gold, :clue(0)))

  trial.put(Move { pane: 1, glass: :cobalt })
  cobalt = Move { pane: 2, glass: :cobalt }
  expect trial.put(cobalt) fails Refusal.blocked(cobalt, :neighbor(1))
  expect trial.placed() == [:gold, :cobalt, none, :gold]
}

test "a later step is no obstacle to changing an earlier one, and goes with the change" {
  var trial = trial_of(row(), [(0, :ruby), (1, :gold), (2, :cobalt)])
  trial.put(Move { pane: 1, glass: :cobalt })
  expect trial.placed() == [:ruby, :cobalt, none, none]
  trial.erase(3)
  expect trial.steps.size == 2
  trial.erase(0)
  expect trial.steps == []
}

test "a guess is judged when it's taken, and the first step is never one" {
  trial = trial_of(row(), [(0, :ruby), (1, :gold), (3, :cobalt)])
  expect [trial.is_guess(0), trial.is_guess(1), trial.is_guess(2)] == [false, true, false]
}

test "a dead end takes no further step, but an old one can be changed" {
  var trial = trial_of(row(), [(0, :gold), (2, :cobalt)])
  expect trial.stuck_panes() == [1] and trial.disproved() is none
  expect trial.put(Move { pane: 3, glass: :gold }) fails Refusal.dead_end
  trial.put(Move { pane: 2, glass: :gold })
  expect not trial.is_at_dead_end()
}

test "a dead end with no guess disproves the first step" {
  expect trial_of(small_rules(), [(4, :cobalt)]).disproved() == Move { pane: 4, glass: :cobalt }
  expect trial_of(small_rules(), [(4, :gold)]).disproved() is none
}

test "in every window, each dead end that a hint gives can be played, and ruled out" {
  set_time_limit(5m)
  var played = 0
  for id in catalog.all() {
    var board = Board(Design(id).puzzle)
    while hint_for(board) is some(:deduction(deduction)) {
      for (glass, reason) in deduction.objections {
        :dead_end(forced, _) = reason else continue
        supposed = Move { pane: deduction.move.pane, glass }
        var trial = Trial.of(board.puzzle.rules, board.placed, []) else panic("hints are right")
        for move in [supposed] + forced {
          if not trial.is_at_dead_end() { trial.put(move) }
        }

        expect trial.disproved() == supposed
        played += 1
      }

      board.place(deduction.move)
    }

    expect board.is_finished()
  }

  expect played >= 25
}
