import test_tabs { BrowserTab, css, open_tab }
import ../keys
import ../playing { color, is_lit, message, pane, solve }
import ../progress { Work }
import ../storing { store_work }

with test_tabs

fn is_asking(tab: BrowserTab) -> Bool { tab.is_visible("Keep my work") }

// A tab that has one ruby pane, and is asking whether to clear it.
fn asking_tab() -> BrowserTab {
  tab = open_tab("/")
  color(tab, 0, "Ruby")
  tab.click("Start over")
  expect is_asking(tab)
  tab
}

test "Start over names the window, and Escape or Enter keeps the work" {
  tab = open_tab("/")
  solve(tab)
  for key in ["escape", "enter"] {
    tab.click("Start over")
    expect tab.name_of(css("dialog")) == "Start Chapel 1 over?"
    expect tab.is_focused("Keep my work") and is_lit(tab)
    tab.press(key)
    expect not is_asking(tab) and tab.is_focused("Start over")
    tab.reload()
    expect is_lit(tab)
  }
}

test "a yes empties every pane, and one Undo fills them again" {
  tab = open_tab("/")
  solve(tab)
  tab.click("Start over")
  tab.click("Clear the window")
  for number in 0..15 { expect tab.name_of(pane(number)).ends_with(", empty") }
  tab.press("ctrl+z")
  expect is_lit(tab)
}

test "the game's keys do nothing while the question is open, even after a click beside it" {
  set_time_limit(2m)
  tab = asking_tab()
  if each(false, true) {
    tab.point_at(css("dialog"), -20.0, -20.0)
    tab.pointer_down()
    tab.pointer_up()
  }

  picked = tab.texts(css("[aria-pressed=true]"))
  for command in keys.commands {
    tab.press(command.keys.replace("mod", "ctrl"))
    expect is_asking(tab) and message(tab) == "1 of 15 panes colored."
    expect tab.texts(css("[aria-pressed=true]")) == picked
  }
}

test "another tab's move closes the question, and nothing is cleared" {
  (one, other) = (asking_tab(), open_tab("/"))
  for _ in 0..3 { one.press("h") }
  color(other, 1, "Pearl")
  expect not is_asking(one)
  expect message(one) == "2 of 15 panes colored." and message(other) == "2 of 15 panes colored."
  one.click("Start over")
  expect is_asking(one)
}

test "a move on another window leaves the question open" {
  tab = asking_tab()
  color(open_tab("/?window=chapel-2"), 1, "Pearl")
  expect is_asking(tab)
}

// A phone freezes a tab that's in the background.
test "a yes clears nothing if this tab has missed another's move" {
  tab = asking_tab()
  store_work(tab, "chapel-1", Work { placed: [:ruby, :pearl] }, is_heard: false)
  expect is_asking(tab) and message(tab) == "1 of 15 panes colored."
  tab.click("Clear the window")
  expect message(tab) == "2 of 15 panes colored."
  tab.reload()
  expect message(tab) == "2 of 15 panes colored."
}

test "a yes and its Undo work when nothing can be saved" {
  tab = open_tab("/")
  solve(tab, 1)
  tab.set_storage_full(true)
  color(tab, 1, "Pearl")
  tab.click("Start over")
  tab.click("Clear the window")
  expect tab.count(css(".label .roundel")) == 0
  tab.click("Undo")
  expect message(tab) == "2 of 15 panes colored."
}
