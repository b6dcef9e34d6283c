// The window that's being played, and all that the player can do to it.
import extra/undo
import widgets/dialog
import ./catalog { WindowId }
import ./design { Design }
import ./logic/board { Board }
import ./logic/glass { Glass }
import ./logic/hint { Deduction, hint_for }
import ./logic/refusal { Refusal }
import ./logic/rules { Move }
import ./remark { Remark }
import ./saves
import ./sheets
import ./words

pub type Tool = glass(Glass) | eraser

// What the player can ask of the board, apart from a hint and Start over.
pub type Press =
  | touch(pane: Size)
  | erase(pane: Size)
  | open_trial
  | keep_trial
  | drop_trial
  | rule_out
  | undo
  | redo

pub var id = saves.starting_window()
pub var design = Design(@id)
pub var board = saved_board()
pub var tool = Tool.glass(:ruby)
pub var remark: Remark? = none

// This tells a remark that's made again from one that's still showing.
pub var remarks_made = 0

var history = undo.History<Board>.new()

// The board in play is the one for the window that's drawn, and a hint is about the board as it is.
tested claim @board.puzzle == @design.puzzle
tested claim if @remark is some(:nudge(hint)) { hint_for(@board) == hint }

tested claim if @remark is some(:explanation(deduction)) {
  hint_for(@board) == some(:deduction(deduction))
}

pub live shown = @board.as_shown()
pub live is_in_trial = @board.trial is not none
pub live is_finished = @board.is_finished()
pub live can_undo = @history.can_undo()
pub live can_redo = @history.can_redo()

pub live remarked_pane: Size? = @remark?.pane()

// The empty panes that are outlined, because nothing fits them.
pub live stuck_panes: List<Size> = match (@board.trial, @remark) {
  (some(open), _) => open.stuck_panes()
  (_, some(:refusal(:stuck_panes(panes)))) => panes
  else => []
}

// A trial also comes by Undo, by a reload and from another tab.
task make_room_for_trial {
  run while @is_in_trial
  restart on @id

  sheets.part_without_notes()
}

pub fn open(chosen: WindowId) {
  saves.catch_up()
  if chosen == @id { return }
  @id = chosen
  @design = Design(chosen)
  @board = saved_board()
  @history.clear()
  @remark = none
  sheets.reset()
  saves.remember_window()
}

fn saved_board() -> Board { saves.work_on(@id).replayed(@design.puzzle) }

// Follows a save that this tab didn't make. If that changed this window, an Undo here would erase
// its work, and so would a yes to a question that was asked before.
pub fn load_newest_board() {
  newest = saved_board()
  if newest == @board { return }
  @board = newest
  @history.clear()
  start_over.stop()
  show_change()
}

pub fn pick(chosen: Tool) { @tool = chosen }

// A press that was meant for an older board only brings this tab up to date.
pub fn press(pressed: Press) {
  if saves.catch_up() == :missed_a_move { return }
  match pressed {
    :touch(pane) => touch(pane)
    :erase(pane) => erase(pane)
    :open_trial => open_trial()
    :keep_trial => change(it => it.keep_trial())
    :drop_trial => change(it => it.drop_trial())
    :rule_out => rule_out()
    :undo => if @history.undo(edit @board) { after_change() }
    :redo => if @history.redo(edit @board) { after_change() }
  }
}

// Uses the tool that's in hand. A finished window is safe from a stray click.
fn touch(pane: Size) {
  if @is_finished { return }
  match @tool {
    :glass(glass) if sheets.is_noting => attempt(it => it.note(pane, glass))
    :glass(glass) if @shown.placed[pane] != glass => place(Move { pane, glass })
    else => erase(pane)
  }
}

fn erase(pane: Size) {
  if @is_in_trial {
    attempt(it => it.erase_step(pane))
  } else if not @is_finished {
    attempt(it => it.erase(pane, are_notes_shown: sheets.is_apart))
  }
}

fn place(move: Move) {
  if @is_in_trial { attempt(it => it.take_step(move)) } else { attempt(it => it.place(move)) }
}

fn open_trial() {
  if @is_finished or @is_in_trial { return }
  attempt(it => it.open_trial())
  uncover_stuck_panes()
}

fn rule_out() {
  move = @board.trial?.disproved() else return
  change(it => it.rule_out())
  sheets.slide(true)
  say(:ruled_out(move))
}

// Each press takes the hint one stage further. After a missed move, only a new hint goes ahead.
pub fn ask_for_hint() {
  showing = copy @remark
  is_up_to_date = saves.catch_up() == :nothing_missed
  match showing {
    some(:nudge(:deduction(deduction))) => if is_up_to_date { explain(deduction) }
    some(:nudge(:mistake(pane))) => if is_up_to_date { take_out(pane) }
    some(:explanation(deduction)) => if is_up_to_date { put_in(deduction.move) }
    else => nudge()
  }
}

fn nudge() {
  if not @is_in_trial and hint_for(@board) is some(hint) { say(:nudge(hint)) }
}

fn explain(deduction: Deduction) {
  if not deduction.panes_mentioned().is_empty() { sheets.slide(true) }
  say(:explanation(deduction))
}

fn take_out(pane: Size) {
  erase(pane)
  say(:settled(pane))
}

// If this finishes the window, the stage shows all of it, and not just the pane.
fn put_in(move: Move) {
  place(move)
  if @is_finished { uncover(move.pane) } else { say(:settled(move.pane)) }
}

pub action start_over() {
  skip if running

  is_agreed = await dialog.confirm(
    "Start {words.window_title(@id)} over?",
    detail: "This takes out all of its glass and your notes.",
    accept: "Clear the window",
    decline: "Keep my work",
    is_destructive: true,
  )

  if is_agreed and saves.catch_up() == :nothing_missed { clear_window() }
}

// This is one more change, so Undo takes it back.
fn clear_window() { change(it => it = Board(it.puzzle)) }

// Makes a change that the board may refuse, and if it does, says why.
fn attempt(make_change: fn(edit Board) fails Refusal) {
  change(it => make_change(edit it)) catch refusal {
    // Of the refusals, only a clash counts as playing the window.
    if refusal is :clash(_) { after_idle_press() }
    say(:refusal(refusal))
  }
}

fn change<E>(make_change: fn(edit Board) fails E) fails E {
  before = copy @board
  @history.change(edit @board, it => make_change(edit it))
  if @board == before { after_idle_press() } else { after_change() }
}

// A press that changes nothing still saves, and puts the remark away, unless that's a lasting one.
fn after_idle_press() {
  if @remark?.is_lasting() != true { after_change() }
}

fn after_change() {
  saves.save()
  show_change()
}

// This follows every change to the board, whichever tab made it.
fn show_change() {
  @remark = none
  if @is_finished { sheets.slide(false) }
  uncover_stuck_panes()
}

fn say(remark: Remark) {
  @remark = remark
  point_out_remark()
}

// Turns to the sheet that the remark points at, and has the stage bring it into sight.
pub fn point_out_remark() {
  if @remarked_pane is some(pane) { uncover(pane) }
  @remarks_made += 1
}

fn uncover(pane: Size) { sheets.turn_to(@design.pattern.side_of(pane)) }

// An outline on the sheet that's underneath can't be seen.
fn uncover_stuck_panes() {
  if @stuck_panes.any(pane => @design.pattern.side_of(pane) != sheets.top) { sheets.slide(true) }
}
