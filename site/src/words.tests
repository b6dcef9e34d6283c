import ./logic/rules { Move }
import ./playing { seen_objections }

test "a dead end is told in order, and a pane keeps its number" {
  deduction = Deduction {
    move: Move { pane: 0, glass: :pearl },
    objections: [
      (:ruby, :blocked(:neighbor(3))),
      (:gold, :dead_end([Move { pane: 7, glass: :ruby }, Move { pane: 2, glass: :cobalt }], 5)),
      (:cobalt, :dead_end([], 2)),
    ],
  }

  expect deduction.panes_mentioned() == [7, 2, 5]
  expect seen_objections(deduction, Rules(8, [])) == [
    "Not ruby: it shares an edge with a ruby pane.",
    "Not gold: that would force #1 to be ruby, then #2 to be cobalt, and no glass would fit #3.",
    "Not cobalt: no glass would fit #2.",
  ]
}
