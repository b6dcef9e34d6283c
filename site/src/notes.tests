// A glass clears its neighbors' notes. In the first window, pane 0 shares an edge with 2 and 3,
// pane 1 with 2 and 4, and pane 8 with 9, 10 and 11.
import test_tabs { BrowserTab, css, open_tab }
import ./playing { are_apart, color, held, message, note, pane, symbols_in }

with test_tabs

const first_notes: List<Text> = [
  "Front pane 1, maybe ruby or gold",
  "Front pane 2, maybe ruby",
  "Front pane 3, maybe ruby or cobalt",
  "Front pane 4, maybe ruby",
  "Back pane 1, maybe ruby or gold",
]

// What the other panes are left with, once ruby is in pane 0.
const notes_left: List<Text> = [
  "Front pane 2, maybe ruby",
  "Front pane 3, maybe cobalt",
  "Back pane 1, maybe ruby or gold",
]

fn with_first_notes() -> BrowserTab {
  tab = open_tab("/")
  for number in [0, 8] { note(tab, number, ["Ruby", "Gold"]) }
  note(tab, 2, ["Ruby", "Cobalt"])
  for number in [1, 3] { note(tab, number, ["Ruby"]) }
  tab
}

test "a glass clears its neighbors' notes and no others, as one change" {
  tab = with_first_notes()
  color(tab, 0, "Ruby")
  cleared = ["Front pane 1, ruby"] + notes_left
  expect held(tab) == cleared and tab.name_of(pane(3)) == "Front pane 4, empty"
  expect symbols_in(tab, 2) == ["moon"] and symbols_in(tab, 3) == []
  tab.click("Undo")
  expect held(tab) == first_notes
  tab.click("Redo")
  expect held(tab) == cleared
}

test "erasing a glass uncovers its own notes, and brings back none of its neighbors'" {
  tab = with_first_notes()
  color(tab, 0, "Ruby")
  color(tab, 0, each("Erase", "Ruby"))
  expect held(tab) == first_notes[..1] + notes_left
}

test "a note under a neighbor's glass is cleared, by the keyboard with the sheets together" {
  tab = open_tab("/")
  note(tab, 2, ["Ruby", "Cobalt"])
  color(tab, 2, "Cobalt")
  tab.click("Together")
  for key in ["1", "enter"] { tab.press_in(pane(0), key) }
  tab.press_in(pane(2), "delete")
  expect not are_apart(tab)
  tab.click("Apart")
  expect held(tab) == ["Front pane 1, ruby", "Front pane 3, maybe cobalt"]
  expect symbols_in(tab, 2) == ["moon"]
}

test "a refused glass clears nothing, but one that crosses a patch does" {
  tab = open_tab("/")
  color(tab, 0, "Ruby")
  note(tab, 4, ["Ruby", "Cobalt"])
  color(tab, 2, "Ruby")
  expect held(tab) == ["Front pane 1, ruby", "Front pane 5, maybe ruby or cobalt"]
  color(tab, 1, "Cobalt")
  expect tab.texts(css(".patches .spoiled b")) == ["B: Cream"]
  expect held(tab) == ["Front pane 1, ruby", "Front pane 2, cobalt", "Front pane 5, maybe ruby"]
}

test "changing a glass clears notes of the new one, and brings back none of the old" {
  tab = open_tab("/")
  note(tab, 2, ["Ruby", "Gold", "Pearl"])
  for glass in ["Gold", "Ruby"] { color(tab, 0, glass) }
  expect held(tab) == ["Front pane 1, ruby", "Front pane 3, maybe pearl"]
  tab.click("Undo")
  expect held(tab) == ["Front pane 1, gold", "Front pane 3, maybe ruby or pearl"]
}

test "only a hint's last press clears notes" {
  tab = open_tab("/")
  note(tab, 9, ["Gold", "Cobalt"])
  for _ in 0..2 {
    tab.click("Hint")
    expect held(tab) == ["Back pane 2, maybe gold or cobalt"]
  }

  tab.click("Hint")
  expect held(tab) == ["Back pane 1, gold", "Back pane 2, maybe cobalt"]
  tab.click("Undo")
  expect held(tab) == ["Back pane 2, maybe gold or cobalt"]
}

test "a neighbor's glass can be noted by hand, and that note outlasts other moves" {
  tab = open_tab("/")
  color(tab, 0, "Ruby")
  note(tab, 2, ["Ruby", "Pearl"])
  expect symbols_in(tab, 2) == ["heart", "ring"]
  color(tab, 1, "Pearl")
  expect held(tab) == ["Front pane 1, ruby", "Front pane 2, pearl", "Front pane 3, maybe ruby"]
}

test "a pane that only meets the glass at a corner keeps its note" {
  set_time_limit(2m)
  tab = open_tab("/?window=rose-12")
  tab.click("Notes")
  for number in 0..34 { tab.click(pane(number)) }
  tab.click("Notes")
  color(tab, 0, "Ruby")
  expect tab.name_of(pane(0)) == "Front pane 1, ruby"
  for number in 1..34 {
    expect tab.name_of(pane(number))
      .ends_with(if number is 1 | 2 | 4 { ", empty" } else { ", maybe ruby" })
  }
}

test "a trial's steps clear notes when they're kept, and not before" {
  tab = with_first_notes()
  note(tab, 9, ["Gold", "Cobalt"])
  tab.click("Trial")
  for (number, glass) in [(0, "Ruby"), (8, "Gold")] { color(tab, number, glass) }
  open = ["Front pane 1, ruby, step 1"]
    + first_notes[1..4]
    + ["Back pane 1, gold, step 2, forced", "Back pane 2, maybe gold or cobalt"]
  expect held(tab) == open
  tab.click("Keep it")
  expect held(tab)
    == ["Front pane 1, ruby"] + notes_left[..2] + ["Back pane 1, gold", "Back pane 2, maybe cobalt"]
  tab.click("Undo")
  expect held(tab) == open
  tab.click("Drop it")
  expect held(tab) == first_notes + ["Back pane 2, maybe gold or cobalt"]
}

test "keeping a trial clears nothing for firm glass, or for a step that was changed" {
  tab = open_tab("/")
  color(tab, 0, "Ruby")
  note(tab, 3, ["Ruby", "Gold", "Pearl"])
  tab.click("Trial")
  for glass in ["Gold", "Pearl"] { color(tab, 7, glass) }
  tab.click("Keep it")
  expect held(tab)
    == ["Front pane 1, ruby", "Front pane 4, maybe ruby or gold", "Front pane 8, pearl"]
}

test "Erase and Delete leave notes alone while the sheets are together, and say why" {
  tab = open_tab("/")
  note(tab, 2, ["Ruby", "Gold"])
  tab.click("Together")
  color(tab, 2, "Cobalt")
  color(tab, 2, "Erase")
  noted: List<Text> = ["Front pane 3, maybe ruby or gold"]
  expect held(tab) == noted and message(tab).starts_with("Pick a glass")
  for is_by_key in [false, true] {
    if is_by_key { tab.press_in(pane(2), "delete") } else { tab.click(pane(2)) }
    expect held(tab) == noted
    expect message(tab) == "This pane has notes. Slide the sheets apart to erase them."
  }

  tab.click("Undo")
  expect held(tab) == ["Front pane 3, cobalt"]
  for button in ["Redo", "Apart"] { tab.click(button) }
  expect symbols_in(tab, 2) == ["heart", "star"]
  tab.click(pane(2))
  expect held(tab) == []
}

test "advice about notes isn't colored as an alarm, as other refusals are" {
  tab = open_tab("/")
  note(tab, 2, ["Gold"])
  tab.click("Together")
  color(tab, 2, "Erase")
  expect message(tab).starts_with("This pane has notes.") and tab.count(css(".refusal")) == 0
  color(tab, 0, "Ruby")
  note(tab, 0, ["Gold"])
  expect message(tab).starts_with("Notes go on empty panes.") and tab.count(css(".refusal")) == 0
  color(tab, 2, "Ruby")
  expect message(tab).starts_with("That pane shares") and tab.count(css(".refusal")) == 1
}
