// The window that's being played, and all that the player can do to it.
import extra/undo
import ./catalog { WindowId }
import ./design { Design }
import ./geometry/pattern { Side }
import ./logic/board { Board }
import ./logic/glass { Glass }
import ./logic/rules { Move }

pub type Tool = glass(Glass) | eraser

// What the page has to say about the last thing that the player did.
pub type Remark = refused(Move)

pub var id = catalog.first
pub var design = Design(@id)
pub var board = Board(@design.puzzle)
pub var tool = Tool.glass(:ruby)
pub var remark: Remark? = none

// The sheet that's on top, and takes the clicks, while the two are together.
pub var side = Side.front

var history = undo.History<Board>.new()

pub live can_undo = @history.can_undo()
pub live can_redo = @history.can_redo()

pub fn pick(chosen: Tool) { @tool = chosen }

pub fn turn_to(chosen: Side) { @side = chosen }

// Uses the tool that's in hand.
pub fn touch(pane: Size) {
  match @tool {
    :glass(glass) if @board.placed[pane] != glass => place(Move { pane, glass })
    else => change(it => it.erase(pane))
  }
}

fn place(move: Move) {
  change(it => it.place(move))
  if @board.placed[move.pane] != move.glass { @remark = :refused(move) }
}

// This is one more change, so Undo takes it back.
pub fn start_over() { change(it => it = Board(it.puzzle)) }

fn change(make_change: fn(edit Board)) {
  @history.change(edit @board, it => make_change(edit it))
  @remark = none
}

pub fn step_back() {
  if @history.undo(edit @board) { @remark = none }
}

pub fn step_forward() {
  if @history.redo(edit @board) { @remark = none }
}
