// How the player has arranged the two sheets.
import ./geometry/pattern { Side }

pub var is_apart = false

// How far apart they're drawn, in percent. It's only between the ends while the slider is held.
pub var gap = 0

// The sheet that's on top, and takes the clicks, while the two are together.
pub var top = Side.front

// Notes are only made with the sheets apart, where they can be seen.
pub var is_noting = false

// The pane that the pointer or the focus came to last, until it leaves.
pub var pointed_at: Size? = none

// The pane that had the focus last.
pub var cursor: Size = 0

pub fn slide(apart: Bool) {
  @is_apart = apart
  @gap = if apart { 100 } else { 0 }
  if not apart { @is_noting = false }
}

pub fn drag_to(percent: Int) { @gap = percent }

// Sheets that have been moved at all glide the rest of the way.
pub fn let_go() {
  slide(if @is_apart { @gap == 100 } else { @gap > 0 })
}

pub fn turn_to(side: Side) { @top = side }

pub fn toggle_noting() {
  @is_noting = not @is_noting
  if @is_noting { slide(true) }
}

pub fn part_without_notes() {
  slide(true)
  @is_noting = false
}

pub fn point_at(pane: Size) { @pointed_at = pane }

pub fn leave(pane: Size) {
  if @pointed_at == pane { @pointed_at = none }
}

// A pane that gets the focus brings its sheet to the top, so that it can be seen.
pub fn visit(pane: Size, side: Side) {
  @cursor = pane
  @top = side
  point_at(pane)
}

pub fn reset() {
  slide(false)
  @top = :front
  @pointed_at = none
  @cursor = 0
}
