// What the page calls things.
import ./catalog { WindowId }
import ./geometry/pattern { Pattern }
import ./logic/board { Board }
import ./logic/glass { Blend, Glass }

pub fn capitalized(text: Str) -> Text { text[..1].upper_ascii() + text[1..] }

pub fn window_title(id: WindowId) -> Text { "{capitalized(id.frame.name)} {id.number}" }

pub fn patch_letter(index: Size) -> Text { "ABCDEFGHIJKLMNOPQRSTUVWXYZ"[index..index + 1] }

pub fn recipe(blend: Blend) -> Text { "{blend.first.name} + {blend.second.name}" }

// Each sheet's panes are counted from 1, from the top down.
pub fn pane_name(pattern: Pattern, pane: Size) -> Text {
  side = pattern.side_of(pane)
  "{side.name} pane {pane - pattern.panes_of(side)[0] + 1}"
}

pub fn contents(board: Board, pane: Size) -> Text {
  if board.placed[pane] is some(glass) { return glass.name }
  notes = board.notes[pane]
  if notes.is_empty() { "empty" } else { "maybe {either(notes)}" }
}

pub fn either(glasses: [Glass]) -> Text { glasses.map(glass => "{glass.name}").join(" or ") }
