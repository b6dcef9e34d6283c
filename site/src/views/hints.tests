import test_tabs { BrowserTab, css, open_tab }
import ../catalog { WindowId }
import ../design { Design }
import ../logic/board { Board }
import ../logic/hint { hint_for }
import ../playing {
  are_apart, color, held, is_lit, is_pointed_out, is_uncovered, message, note, pane, solve, spoken,
  symbols_in, tab_forward_to,
}
import ../progress { Work }
import ../storing { store_work }
import ./shapes { points_in, shape }

with test_tabs

test "a hint points at a pane, then explains, and then colors it" {
  tab = open_tab("/")
  tab.click("Hint")
  expect message(tab) == "The outlined pane on the back sheet can be worked out now."
  expect tab.attribute(css(".active .remarked"), "d") == tab.attribute(pane(8), "d")
  tab.click("Explain")
  expect tab.texts(css(".message li"))
    == ["Not ruby: patch B is gold + pearl.", "Not cobalt or pearl: patch A is ruby + gold."]
  tab.click("Make it gold")
  expect symbols_in(tab, 8) == ["star"] and tab.count(css(".remarked")) == 0
}

test "a hint builds on what the player has done" {
  tab = open_tab("/")
  color(tab, 8, "Gold")
  tab.click("Hint")
  tab.click("Hint")
  expect tab.texts(css(".message li")) == [
    "Not gold: patch A gets its gold from the other sheet.",
    "Not cobalt or pearl: patch A is ruby + gold.",
  ]
}

test "a hint finds a wrong glass that no rule has shown up yet" {
  tab = open_tab("/")
  solve(tab, 2)
  color(tab, 12, "Ruby")
  tab.click("Hint")
  expect message(tab) == "The outlined pane on the back sheet has the wrong glass."
  tab.click("Take it out")
  expect symbols_in(tab, 12) == [] and message(tab) == "2 of 15 panes colored."
}

test "a hint goes away when the window changes under it" {
  tab = open_tab("/")
  tab.click("Hint")
  expect tab.count(css(".remarked")) == 1
  color(tab, 2, "Cobalt")
  expect tab.count(css(".remarked")) == 0
}

test "a hint colors a pane even while Notes is on" {
  tab = open_tab("/")
  tab.click("Notes")
  for _ in 0..3 { tab.click("Hint") }
  expect tab.name_of(pane(8)) == "Back pane 1, gold"
}

test "hints alone finish a rose, and each pane that they number is tagged" {
  set_time_limit(3m)
  tab = open_tab("/?window=rose-10")
  var tags_seen = 0
  while tab.is_enabled("Hint") {
    tab.click("Hint")
    tags = tab.texts(css(".tag"))
    expect tags.all(tag => message(tab).contains(tag))
    expect message(tab).contains("#") == not tags.is_empty()
    tags_seen += tags.size
  }

  expect tags_seen > 0 and is_lit(tab)
}

// Follows the hints until one has a dead end with two forced moves, and returns its three panes.
fn play_up_to_a_long_dead_end(edit board: Board) -> List<Size>? {
  while hint_for(board) is some(:deduction(deduction)) {
    for (_, reason) in deduction.objections {
      if reason is :dead_end([first, second], stuck) { return [first.pane, second.pane, stuck] }
    }

    board.place(deduction.move)
  }

  none
}

test "the numbers in a dead end's sentence are drawn on its panes, in the order they're forced" {
  set_time_limit(2m)
  id = WindowId { frame: :rose, number: 10 }
  var board = Board(Design(id).puzzle)
  panes = play_up_to_a_long_dead_end(edit board) else panic("this window has such a dead end")
  tab = open_tab("/?window={id.slug()}")
  store_work(tab, id.slug(), Work.of(board))
  tab.click("Hint")
  tab.click("Explain")

  sentence = tab.texts(css(".message li", showing: ", then "))[0]
  tags = sentence.replace(".", "").words().list().filter(word => word.starts_with("#"))
  expect tags.size == 3
  for i, tag in tags {
    spot = points_in(tab, css(".tag[data-pane='{panes[i]}']", text: tag), "transform")[0]
    expect shape(tab, pane(panes[i])).depth_of(spot) > 17.0
  }
}

test "a hint names its panes for a screen reader, and the words that are seen don't" {
  tab = open_tab("/?window=rose-12")
  tab.click("Hint")
  expect spoken(tab) == "The outlined pane on the back sheet (back pane 6) can be worked out now."
  tab.click("Explain")

  // A hidden name is a box of its own, so it's read back with a space on each side.
  expect tab.texts(css("[role=status] :is(p, li)")) == [
    "About back pane 6.",
    "Not ruby or gold: patch C is cobalt + pearl.",
    "Not pearl: that would force #1 (back pane 1) to be ruby, then #2 (back pane 4) to be gold, and no glass would fit #3 (back pane 8) .",
  ]
  expect message(tab)
    == "Not ruby or gold: patch C is cobalt + pearl. Not pearl: that would force #1 to be ruby, then #2 to be gold, and no glass would fit #3."
}

test "a screen reader is told which pane has the wrong glass" {
  tab = open_tab("/")
  color(tab, 0, "Cobalt")
  tab.click("Hint")
  expect spoken(tab) == "The outlined pane on the front sheet (front pane 1) has the wrong glass."
}

// The pane that goes by the name that these words start with, such as "back pane 6".
fn pane_called(said: [Str]) -> Text {
  css(".pane[aria-label^='{words.capitalized(said[..3].join(" "))},']")
}

fn check_names(tab: BrowserTab) {
  var text = spoken(tab)
  for mark in ["(", ")", "."] { text = text.replace(mark, "") }
  said = text.words().list()

  // The first name is that of the pane that the hint is about.
  end = said.find_where(word => word.to_int() is not none) else panic("no pane is named")
  expect tab.attribute(css(".remarked"), "d") == tab.attribute(pane_called(said[end - 2..]), "d")
  for i, word in said {
    if not word.starts_with("#") { continue }
    spot = points_in(tab, css(".{said[i + 1]} .tag", text: word), "transform")[0]
    expect shape(tab, pane_called(said[i + 1..])).depth_of(spot) > 17.0
  }
}

// Some of these windows' hints say the same number twice.
test "every name in a hint is that of the pane that's outlined, or that has the number" {
  set_time_limit(5m)
  tab = open_tab("/?window={each("chapel-8", "lancet-11", "rose-8", "rose-10")}")
  while tab.is_enabled("Hint") {
    for _ in 0..2 {
      tab.click("Hint")
      check_names(tab)
    }

    tab.click("Hint")
  }
}

test "each press of a hint turns back to its pane" {
  tab = open_tab("/")
  tab.resize(1280, 800)
  for button in ["Hint", "Front", "Explain"] { tab.click(button) }
  expect is_pointed_out(tab, 8) and tab.is_visible("Make it gold")
  tab.click("Front")
  expect is_uncovered(tab, 0) and not is_uncovered(tab, 8)
  tab.click("Make it gold")
  expect is_uncovered(tab, 8) and symbols_in(tab, 8) == ["star"]
}

test "tabbing to Explain turns back to the hint's pane" {
  tab = open_tab("/")
  for _ in 0..4 { tab.press("h") }
  tab_forward_to(tab, "Explain")
  expect is_pointed_out(tab, 0)
  tab.press("enter")
  expect is_pointed_out(tab, 0) and tab.is_visible("Make it ruby")
}

test "tabbing to Take it out turns back to the wrong pane" {
  tab = open_tab("/")
  color(tab, 0, "Cobalt")
  tab.press("h")
  tab_forward_to(tab, "Take it out")
  expect is_pointed_out(tab, 0)
}

type Press = hint_button | message_button | key

// A wrong glass in front is taken out in two presses, and then a back pane is colored in three.
test "whatever comes between a hint's presses, each one shows its pane" {
  set_time_limit(2m)
  (way, keys) = (each(Press.all), each("", "f", "s f s", "tab tab shift+tab", "n f s"))
  tab = open_tab("/")
  color(tab, 0, "Cobalt")
  for (number, goes_on) in [(0, true), (0, false), (8, true), (8, true), (8, false)] {
    for key in keys.words() { tab.press(key) }
    if keys == "" {
      tab.click(if number == 0 { "Back" } else { "Front" })
    }

    match way {
      :key => tab.press("h")
      :message_button if tab.count(css(".message button")) == 1 => tab.click(css(".message button"))
      else => tab.click("Hint")
    }

    expect is_uncovered(tab, number) and is_pointed_out(tab, number) == goes_on
    if way == :key { expect tab.is_focused(pane(number)) }
  }

  expect message(tab) == "1 of 15 panes colored."
}

test "erasing an empty pane puts a hint away, and is no change for Undo" {
  tab = open_tab("/")
  color(tab, 8, "Gold")
  tab.click("Hint")
  expect is_pointed_out(tab, 0)
  color(tab, 2, "Erase")
  expect tab.count(css(".remarked")) == 0 and message(tab) == "1 of 15 panes colored."
  tab.click("Hint")
  expect message(tab) == "The outlined pane on the front sheet can be worked out now."
  tab.click("Undo")
  expect held(tab) == [] and tab.is_disabled("Undo")
}

test "a hint's outline shows dashed through the other sheet, until the two are apart" {
  tab = open_tab("/")
  for button in ["Hint", "Front"] { tab.click(button) }
  expect tab.count(css(".remarked")) == 1
  expect tab.attribute(css(".front .remarked.beneath"), "d") == tab.attribute(pane(8), "d")
  tab.click("Apart")
  expect is_pointed_out(tab, 8) and tab.count(css(".beneath")) == 0
}

test "Take it out leaves the sheets together, and keeps the notes under the glass" {
  tab = open_tab("/")
  note(tab, 0, ["Gold"])
  tab.click("Together")
  color(tab, 0, "Cobalt")
  for button in ["Hint", "Take it out"] { tab.click(button) }
  expect not are_apart(tab) and message(tab).starts_with("Pick a glass, then a pane.")
  tab.click("Apart")
  expect symbols_in(tab, 0) == ["star"] and held(tab) == ["Front pane 1, maybe gold"]
}

test "a hint that finishes the window turns to its sheet, and leaves the focus where it was" {
  tab = open_tab("/")
  solve(tab, 14)
  for button in ["Hint", "Explain"] { tab.click(button) }
  tab.press_in(pane(0), "h")
  expect message(tab).starts_with("The sun comes through.")
  expect is_uncovered(tab, 14) and tab.is_focused(pane(0))
}
