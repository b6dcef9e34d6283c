import test_tabs { css, open_tab, wait }
import ./playing { are_apart, color, message, pane, symbols_in }

with test_tabs

test "the sheets slide clear of each other, and back" {
  tab = open_tab("/")
  tab.click("Apart")
  wait(1s)
  expect not tab.bounding_box(css(".front .rim")).overlaps(tab.bounding_box(css(".back .rim")))
  tab.click("Together")
  wait(1s)
  expect tab.bounding_box(css(".front .rim")) == tab.bounding_box(css(".back .rim"))
}

test "a slider that's let go partway glides to the other end" {
  tab = open_tab("/")
  tab.type("Slide the sheets", "30")
  expect are_apart(tab) and tab.value("Slide the sheets") == "100"
  tab.type("Slide the sheets", "80")
  expect not are_apart(tab) and tab.value("Slide the sheets") == "0"
}

test "apart, each sheet shows its own glass, and either takes a click" {
  tab = open_tab("/")
  tab.click("Apart")
  color(tab, 0, "Ruby")
  color(tab, 8, "Gold")
  expect tab.attribute(css(".front .stain:first-child"), "fill") == "#dc2f45"
  expect tab.attribute(css(".back .stain:first-child"), "fill") == "#f5bb1d"
}

test "pointing at a pane outlines it on the other sheet" {
  tab = open_tab("/")
  tab.click("Apart")
  wait(1s)
  tab.hover(pane(7))
  expect tab.attribute(css(".back .shadow"), "d") == tab.attribute(pane(7), "d")
  tab.hover("Gold")
  expect tab.count(css(".shadow")) == 0
}

test "Notes slides the sheets apart, and a note is marked and unmarked" {
  tab = open_tab("/")
  tab.click("Notes")
  expect are_apart(tab)
  for glass in ["Pearl", "Ruby", "Gold", "Ruby"] { color(tab, 9, glass) }
  expect symbols_in(tab, 9) == ["star", "ring"]
  expect tab.name_of(pane(9)) == "Back pane 2, maybe gold or pearl"
  expect tab.count(css(".label .roundel")) == 0
}

test "sliding together puts the pencil down, and keeps the notes for next time" {
  tab = open_tab("/")
  tab.click("Notes")
  color(tab, 2, "Cobalt")
  tab.click("Together")
  expect symbols_in(tab, 2) == []
  color(tab, 7, "Pearl")
  expect tab.name_of(pane(7)) == "Front pane 8, pearl"
  tab.click("Apart")
  expect symbols_in(tab, 2) == ["moon"]
}

test "a note doesn't disturb a pane that has its glass" {
  tab = open_tab("/")
  color(tab, 2, "Cobalt")
  tab.click("Notes")
  tab.click(pane(2))
  expect tab.name_of(pane(2)) == "Front pane 3, cobalt"
  expect message(tab).starts_with("Notes go on empty panes.")
}
