import test_tabs { css, open_tab }
import ./playing { are_apart, color, first_solution, is_lit, message, pane, solve, symbols_in }

with test_tabs

test "the page opens on the first window, and lists its patches" {
  tab = open_tab("/")
  expect tab.is_visible("Chapel 1")
  expect tab.texts(css(".patches b"))
    == ["A: Orange", "B: Cream", "C: Green", "D: Sky", "E: Violet"]
  expect tab.texts(css(".patches small"))
    == ["ruby + gold", "gold + pearl", "gold + cobalt", "cobalt + pearl", "ruby + cobalt"]
  expect tab.count(css(".blends .patch")) == 5
}

test "a click colors a pane, another glass replaces it, and the same glass takes it out" {
  tab = open_tab("/")
  color(tab, 2, "Cobalt")
  expect symbols_in(tab, 2) == ["moon"] and message(tab) == "1 of 15 panes colored."
  color(tab, 2, "Gold")
  expect symbols_in(tab, 2) == ["star"] and tab.name_of(pane(2)) == "Front pane 3, gold"
  tab.click(pane(2))
  expect symbols_in(tab, 2) == [] and tab.name_of(pane(2)) == "Front pane 3, empty"
}

test "a glass that matches a neighbor is refused, and the edge lights up" {
  tab = open_tab("/")
  color(tab, 0, "Ruby")
  color(tab, 1, "Ruby")
  color(tab, 2, "Gold")
  color(tab, 2, "Ruby")
  expect symbols_in(tab, 2) == ["star"] and tab.count(css(".front .clash")) == 2
  expect message(tab) == "That pane shares an edge with a ruby one, so it can't be ruby too."

  // The refusal changed nothing, so Undo takes back the gold.
  tab.click("Undo")
  expect symbols_in(tab, 2) == [] and tab.count(css(".clash")) == 0
}

test "where both sheets have glass, the window shows their blend" {
  tab = open_tab("/")
  color(tab, 2, "Cobalt")
  expect tab.count(css(".blend")) == 0 and tab.count(css(".tint")) > 0
  color(tab, 8, "Gold")
  expect tab.attribute(css(".blend"), "fill") == "#27a557"
}

test "a patch is ticked when it's made, and crossed when it can't be" {
  tab = open_tab("/")
  color(tab, 0, "Ruby")
  color(tab, 8, "Gold")
  color(tab, 5, "Ruby")
  expect tab.texts(css(".patches .made b")) == ["A: Orange"]
  expect tab.texts(css(".patches .spoiled b")) == ["D: Sky"]
  expect tab.texts(css(".front .made")) == ["A"] and tab.texts(css(".front .spoiled")) == ["D"]
}

test "the README's first moves work as it says" {
  tab = open_tab("/")
  tab.click("Apart")
  for (number, glass) in [
    (8, "Gold"), (0, "Ruby"), (1, "Pearl"), (9, "Cobalt"), (3, "Gold"), (2, "Cobalt"),
  ] {
    expect glass == first_solution[number]
    color(tab, number, glass)
  }

  expect tab.texts(css(".front .made")) == ["A", "B", "C"]
  expect message(tab) == "6 of 15 panes colored."
}

test "a full window with a wrong blend says so" {
  tab = open_tab("/")
  solve(tab, 14)
  color(tab, 14, "Cobalt")
  expect message(tab).starts_with("Every pane has its glass, but a patch isn't the right blend")
  expect tab.texts(css(".patches .spoiled b")) == ["E: Violet"]
}

test "erasing and starting over can be undone and redone" {
  tab = open_tab("/")
  expect tab.is_disabled("Undo") and tab.is_disabled("Redo") and tab.is_disabled("Start over")
  solve(tab, 3)
  color(tab, 1, "Erase")
  expect message(tab) == "2 of 15 panes colored."
  tab.click("Start over")
  tab.click("Clear the window")
  expect tab.count(css(".label .roundel")) == 0
  tab.click("Undo")
  tab.click("Undo")
  expect symbols_in(tab, 1) == ["ring"]
  tab.click("Redo")
  expect symbols_in(tab, 1) == [] and symbols_in(tab, 0) == ["heart"]
}

test "the last pane closes the sheets, and casts the window's colors on the floor" {
  tab = open_tab("/")
  tab.click("Apart")
  solve(tab, 14)
  expect not is_lit(tab)
  color(tab, 14, "Ruby")
  expect message(tab).starts_with("The sun comes through.") and not are_apart(tab)

  // The first piece is patch A, and each of the others is cast in the color that it shows.
  expect tab.attribute(css(".sunlight path:first-child"), "fill") == "#f4711c"
  pieces = tab.count(css(".blend"))
  expect tab.count(css(".sunlight path")) == pieces
  for n in 1..=pieces {
    expect tab.attribute(css(".sunlight path:nth-child({n})"), "fill")
      == tab.attribute(css(".blend:nth-child({n + 1})"), "fill")
  }
}

test "a finished window ignores a stray press, but can be undone" {
  tab = open_tab("/")
  solve(tab)
  tab.fire_event(pane(14), "click")
  expect is_lit(tab)
  tab.click("Undo")
  expect not is_lit(tab) and message(tab) == "14 of 15 panes colored."
}

test "someone who fills one sheet is pointed to the other" {
  tab = open_tab("/")
  solve(tab, 8)
  expect message(tab) == "This sheet is full. Turn to the back, or slide the two apart."
  tab.click("Apart")
  expect message(tab) == "8 of 15 panes colored."
}

test "each patch is drawn in its blend, with the same two symbols on both sheets" {
  tab = open_tab("/")
  expected = [
    ("#f4711c", "heart", "star"),
    ("#f8ec96", "star", "ring"),
    ("#27a557", "star", "moon"),
    ("#7cc4f6", "moon", "ring"),
    ("#9340c8", "heart", "moon"),
  ]

  for i, (fill, left, right) in expected {
    expect tab.attribute(css(".patch:nth-child({i + 2})"), "fill") == fill
    for side in ["front", "back"] {
      badge = ".{side} .clues > :nth-child({i + 1})"
      expect tab.attribute(css("{badge} > path:first-of-type"), "data-symbol") == left
      expect tab.attribute(css("{badge} > path:last-of-type"), "data-symbol") == right
    }
  }
}

test "nothing that's pressed at random breaks the page" {
  set_time_limit(3m)
  open_tab(each("/", "/?window=rose-2")).run_random_steps(80)
}
