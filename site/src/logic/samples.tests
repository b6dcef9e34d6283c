// A small puzzle that can be worked by hand, for the tests in this folder.
import ./glass { Glass }
import ./rules { Clue, Rules }

// The front sheet has panes 0, 1 and 2 in a row. The back has 3, 4 and 5, which all meet.
//
// Crimson makes 0 and 3 ruby. Then 1 can't be ruby, so it's the gold in the orange clue, and 3 is
// its ruby. So 2 is the cobalt in green, and 4 is the gold. That leaves pearl for 5, in sky.
pub fn small_rules() -> Rules {
  Rules(6, [(0, 1), (2, 1), (3, 4), (4, 5), (5, 3)]).with_clues([
    Clue { front: 0, back: 3, blend: :crimson },
    Clue { front: 1, back: 3, blend: :orange },
    Clue { front: 2, back: 4, blend: :green },
    Clue { front: 2, back: 5, blend: :sky },
  ])
}

pub const small_solution: List<Glass> = [:ruby, :gold, :cobalt, :ruby, :gold, :pearl]
