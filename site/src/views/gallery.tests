import test_tabs { css, open_tab, role, wait }
import ../playing { are_apart, color, is_lit, message, pane, solve, symbols_in }
import ../progress { Progress, Work }
import ../storing { store_progress }

with test_tabs

test "each window keeps its own work, and its own undo" {
  tab = open_tab("/")
  tab.click("Apart")
  color(tab, 14, "Ruby")
  tab.click("Chapel 1")
  tab.click(role(:tab, "Rose"))
  tab.click("Rose 3")
  expect tab.address() == "/?window=rose-3" and tab.count(role(:dialog)) == 0
  expect tab.count(css(".label .roundel")) == 0 and tab.is_disabled("Undo")

  tab.click(pane(0))
  tab.click("Rose 3")
  tab.click(role(:tab, "Chapel"))
  tab.click("Chapel 1")
  expect symbols_in(tab, 14) == ["heart"] and message(tab) == "1 of 15 panes colored."
}

test "choosing the window that's open changes nothing" {
  tab = open_tab("/")
  color(tab, 0, "Ruby")
  tab.click("Chapel 1")
  tab.click(css(".miniatures [aria-current]"))
  expect symbols_in(tab, 0) == ["heart"] and tab.is_enabled("Undo")
}

test "a finished window leads to the next, and is lit in the gallery" {
  tab = open_tab("/")
  solve(tab)
  tab.click("Next: Chapel 2")
  expect not is_lit(tab)
  tab.click("Chapel 2")
  wait(1s)
  expect tab.texts(css(".tally")) == ["1 of 18 finished."]
  expect tab.name_of(css(".lit")) == "Chapel 1, finished"
  expect tab.attribute(css(".lit .blend:nth-child(2)"), "fill") == "#f4711c"
  tab.click(role(:tab, "Lancet"))
  expect tab.texts(css(".tally")) == ["0 of 18 finished."]
}

test "Next skips the windows that are finished, until there are none" {
  var progress = Progress {}
  for id in catalog.all()[1..] {
    progress.windows[id.slug()] = Work { is_finished: id.slug() != "rose-5" }
  }

  tab = open_tab("/")
  store_progress(tab, progress)
  solve(tab)
  expect tab.is_visible("Next: Rose 5")

  progress.windows["rose-5"] = Work { is_finished: true }
  store_progress(tab, progress)
  solve(tab)
  expect message(tab).ends_with("You've lit them all.")
}

test "another window opens afresh, with the same glass in hand" {
  tab = open_tab("/")
  color(tab, 2, "Pearl")
  for button in ["Notes", "Cobalt", "Hint", "Chapel 1", "Chapel 2"] { tab.click(button) }
  expect tab.texts(css("[aria-pressed=true]")) == ["Together", "Cobalt", "Front"]
  expect not are_apart(tab) and tab.count(css(".remarked")) == 0 and tab.is_disabled("Undo")
}
