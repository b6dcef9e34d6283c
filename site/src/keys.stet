// The keyboard.
import widgets/shortcuts { Command }
import ./game { Tool }
import ./geometry/pattern { Side }
import ./geometry/travel { Arrow }
import ./sheets

pub type Action = pick(Tool) | other_sheet | slide | notes | trial | hint | undo | redo

pub const commands: List<Command<Action>> = [
  Command { id: :pick(:glass(:ruby)), label: "Pick ruby", keys: "1" },
  Command { id: :pick(:glass(:gold)), label: "Pick gold", keys: "2" },
  Command { id: :pick(:glass(:cobalt)), label: "Pick cobalt", keys: "3" },
  Command { id: :pick(:glass(:pearl)), label: "Pick pearl", keys: "4" },
  Command { id: :pick(:eraser), label: "Pick the eraser", keys: "e" },
  Command { id: :other_sheet, label: "Go to the other sheet", keys: "f" },
  Command { id: :slide, label: "Slide apart or together", keys: "s" },
  Command { id: :notes, label: "Notes on or off", keys: "n" },
  Command { id: :trial, label: "Open a trial", keys: "t" },
  Command { id: :hint, label: "Hint", keys: "h" },
  Command { id: :undo, label: "Undo", keys: "mod+z" },
  Command { id: :redo, label: "Redo", keys: "mod+shift+z" },
]

var listener = shortcuts.Listener()

// Hears a key anywhere on the page.
pub fn press(event: KeyEvent) {
  action = @listener.press(event, commands) else return

  // If they repeated, a held H would give the answer away, and the switches would flicker.
  if event.repeat and action is not (:undo | :redo) { return }
  match action {
    :pick(tool) => game.pick(tool)
    :other_sheet => go_to_other_sheet()
    :slide => sheets.slide(not sheets.is_apart)
    :notes => if not game.is_in_trial { sheets.toggle_noting() }
    :trial => if not game.is_in_trial { open_trial(is_by_key: true) }
    :hint => {
      game.ask_for_hint()
      if game.remarked_pane is some(pane) { focus(pane) }
    }
    :undo => game.press(:undo)
    :redo => game.press(:redo)
  }
}

// Hears a key while a pane has the focus.
pub fn press_on(pane: Size, event: KeyEvent) {
  if event.alt or event.ctrl or event.meta { return }
  match event.key {
    "Enter" | " " => if not event.repeat { game.press(:touch(pane)) }
    "Delete" | "Backspace" => if not event.repeat { game.press(:erase(pane)) }
    "ArrowLeft" => move_from(pane, :left)
    "ArrowRight" => move_from(pane, :right)
    "ArrowUp" => move_from(pane, :up)
    "ArrowDown" => move_from(pane, :down)
    else => return
  }

  event.prevent_default()
}

// Opening a trial disables buttons that may have the focus, so the keys go back to the window.
pub fn open_trial(is_by_key: Bool) {
  game.press(:open_trial)
  if is_by_key and game.is_in_trial { return_to_window() }
}

pub fn return_to_window() { focus(tab_stop(sheets.top)) }

fn move_from(pane: Size, arrow: Arrow) { focus(travel.next_pane(game.design.pattern, pane, arrow)) }

fn go_to_other_sheet() {
  focus(travel.pane_across(game.design.overlaps, tab_stop(sheets.top)))
}

// The one pane of a sheet that the Tab key stops at.
pub fn tab_stop(side: Side) -> Size {
  panes = game.design.pattern.panes_of(side)
  if panes.has(sheets.cursor) { sheets.cursor } else { panes[0] }
}

pub fn focus(pane: Size) { Window.focus("pane-{pane}") }
