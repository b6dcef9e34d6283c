// Why the board won't make a move. Every move that can be refused fails with one of these, and
// changes nothing. views/refusals.stet has the words for each.
import ./rules { Move, Obstacle }

pub type Refusal =
  // Outside a trial.
  | clash(Move)
  | no_room_for_notes
  | hidden_notes
  // When a trial is asked for.
  | crossed_patches(indexes: List<Size>)
  | stuck_panes(List<Size>)
  // During a trial.
  | firm_glass
  | notes_in_trial
  | dead_end
  | blocked(Move, Obstacle)
