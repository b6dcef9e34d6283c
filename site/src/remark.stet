// What the page has to say about the last thing that the player did.
import ./logic/hint { Hint, Deduction }
import ./logic/refusal { Refusal }
import ./logic/rules { Move }

pub type Remark =
  | refusal(Refusal)
  // These are a hint's three stages. The last has colored or emptied its pane.
  | nudge(Hint)
  | explanation(Deduction)
  | settled(pane: Size)
  | ruled_out(Move)

// The pane that it points at, which the page turns to and brings into sight.
pub fn Remark.pane(self) -> Size? {
  match self {
    :refusal(_) => none
    :nudge(hint) => hint.pane()
    :explanation(deduction) => deduction.move.pane
    :settled(pane) => pane
    :ruled_out(move) => move.pane
  }
}

// A silent remark has no words and no outline, since the change to its pane says it all.
pub fn Remark.is_silent(self) -> Bool { self is :settled(_) }

// A lasting remark can't be asked for again, so a press that changes nothing leaves it showing.
pub fn Remark.is_lasting(self) -> Bool { self is :ruled_out(_) }
