import test_tabs { BrowserTab, css, open_tab, role }
import ./playing { are_apart, held, is_in_trial, is_lit, message, pane, solve, symbols_in }

with test_tabs

test "the arrows move about a sheet, and Enter and Delete work on a pane" {
  tab = open_tab("/")
  tab.focus(pane(0))
  for (key, reached) in [
    ("down", 3), ("up", 0), ("left", 7), ("right", 0), ("right", 1), ("right", 2),
  ] {
    tab.press(key)
    expect tab.is_focused(pane(reached))
  }

  tab.press("3")
  tab.press("enter")
  expect symbols_in(tab, 2) == ["moon"]
  tab.press("delete")
  expect symbols_in(tab, 2) == []
  tab.press("ctrl+z")
  expect symbols_in(tab, 2) == ["moon"]
  tab.press("ctrl+shift+z")
  expect symbols_in(tab, 2) == []
}

test "each number picks the glass that it says" {
  tab = open_tab("/")
  for (key, name) in [
    ("4", "Pearl"), ("2", "Gold"), ("e", "Erase"), ("3", "Cobalt"), ("1", "Ruby"),
  ] {
    tab.press(key)
    expect tab.texts(css(".glasses [aria-pressed=true]")) == [name]
  }
}

test "F and Tab go to the other sheet, and bring it to the top" {
  tab = open_tab("/")
  tab.focus(pane(5))
  tab.press("f")
  expect tab.is_focused(pane(13)) and tab.count(css(".back.active")) == 1
  tab.press("shift+tab")
  expect tab.is_focused(pane(0)) and tab.count(css(".front.active")) == 1
}

test "with the sheets apart, the pane that the keys are on is outlined on the other sheet" {
  tab = open_tab("/")
  tab.press("s")
  tab.press_in(pane(0), "left")
  expect tab.count(css(".back .shadow")) == 1
  expect tab.attribute(css(".back .shadow"), "d") == tab.attribute(pane(7), "d")
}

// How many things are drawn on each sheet, and the shape of any outline from the other.
fn drawing_of(tab: BrowserTab) -> List<(Int, Text?)> {
  Side.all.map(side => {
    shadow = css(".{side.name} .shadow")
    outline = if tab.count(shadow) > 0 { tab.attribute(shadow, "d") } else { none }
    (tab.count(css(".{side.name} *")), outline)
  })
}

test "whatever pointing at a pane draws, the focus draws too, and both take it away again" {
  (by_mouse, by_keys) = (open_tab("/"), open_tab("/"))
  for tab in [by_mouse, by_keys] { tab.press("s") }
  for target in List.filled_by(15, number => pane(number)) + ["Gold"] {
    by_mouse.hover(target)
    by_keys.focus(target)
    expect drawing_of(by_keys) == drawing_of(by_mouse)
  }
}

test "S slides, N takes up the pencil, and H goes to the pane that it hints at" {
  tab = open_tab("/")
  tab.press("s")
  expect are_apart(tab) and tab.value("Slide the sheets") == "100"
  tab.press("n")
  tab.press("h")
  tab.press("space")
  expect tab.name_of(pane(8)) == "Back pane 1, maybe ruby"
}

test "holding Enter doesn't make a pane flicker" {
  tab = open_tab("/")
  tab.focus(pane(0))
  tab.key_down("enter")
  tab.key_repeat("enter")
  expect symbols_in(tab, 0) == ["heart"]
}

test "holding H doesn't give the answer away" {
  tab = open_tab("/")
  tab.key_down("h")
  for _ in 0..45 { tab.key_repeat("h") }
  expect message(tab) == "The outlined pane on the back sheet can be worked out now."
}

test "holding Delete takes out the glass, and leaves the notes under it" {
  tab = open_tab("/")
  for key in ["n", "enter", "n", "enter"] { tab.press_in(pane(0), key) }
  tab.key_down("delete")
  tab.key_repeat("delete")
  expect tab.name_of(pane(0)) == "Front pane 1, maybe ruby"
}

// All that a key can change.
fn state_of(tab: BrowserTab) -> List<Text> {
  List.filled_by(15, number => tab.name_of(pane(number)))
    + tab.texts(css("[aria-pressed=true]"))
    + [tab.name_of(css(":focus")), message(tab)]
}

// The keys come from the list of commands, so one that's added later is tried too.
test "a key that's held acts once, unless it's for moving about or for Undo and Redo" {
  once = commands.filter(it => it.id is not (:undo | :redo)).map(it => "{it.keys}")
  key = each(once + ["enter", "space", "delete", "backspace"])
  tab = open_tab("/")
  for earlier in ["n", "enter", "n", "enter", if key == "2" { "3" } else { "2" }] {
    tab.press_in(pane(0), earlier)
  }

  before = state_of(tab)
  tab.key_down(key)
  pressed = state_of(tab)
  expect pressed != before
  for _ in 0..3 {
    tab.key_repeat(key)
    expect state_of(tab) == pressed
  }
}

test "the arrows, Undo and Redo go on while they're held" {
  tab = open_tab("/")
  solve(tab, 4)
  tab.focus(pane(0))
  tab.key_down("right")
  tab.key_repeat("right")
  tab.key_up("right")
  expect tab.is_focused(pane(2))

  // Ctrl stays down, so the second round is Redo.
  for (modifier, colored) in [("ctrl", 1), ("shift", 4)] {
    tab.key_down(modifier)
    tab.key_down("z")
    for _ in 0..2 { tab.key_repeat("z") }
    tab.key_up("z")
    expect message(tab) == "{colored} of 15 panes colored."
  }
}

test "Delete leaves a finished window alone" {
  tab = open_tab("/")
  solve(tab)
  tab.press_in(pane(3), "delete")
  expect is_lit(tab)
}

test "a pane tells a screen reader its neighbors and its patches" {
  expect open_tab("/").attribute(pane(8), "aria-description")
    == "Next to 2, 3, 4. Patch A, ruby + gold, with front pane 1. Patch B, gold + pearl, with front pane 2."
}

test "the help lists the ten blends, and the game ignores keys while it's open" {
  tab = open_tab("/")
  tab.click("How to play")
  expect tab.count(css(".chart li")) == 10
  expect tab.texts(css(".chart li:nth-child(6) :is(b, small)")) == ["Green", "gold + cobalt"]
  tab.press("s")
  tab.press("escape")
  expect tab.count(role(:dialog)) == 0
  expect not are_apart(tab) and tab.value("Slide the sheets") == "0"
}

test "a trial is played by the keys, and each of its buttons hands the focus back to a pane" {
  tab = open_tab("/")
  tab.focus(pane(3))
  tab.press_in("Trial", "enter")
  expect is_in_trial(tab) and tab.is_focused(pane(3))
  for key in ["2", "enter", "up", "1", "space"] { tab.press(key) }
  expect held(tab) == ["Front pane 1, ruby, step 2, forced", "Front pane 4, gold, step 1"]
  tab.press("delete")
  tab.press_in("Keep it", "enter")
  expect held(tab) == ["Front pane 4, gold"] and tab.is_focused(pane(0))

  tab.press_in("Hint", "t")
  expect is_in_trial(tab) and tab.is_focused(pane(0))
  tab.press_in("Drop it", "space")
  expect not is_in_trial(tab) and tab.is_focused(pane(0))

  for key in ["t", "right", "2", "enter"] { tab.press(key) }
  tab.focus(pane(5))
  tab.press_in("Rule it out", "enter")
  expect tab.name_of(css(":focus")) == "Front pane 2, maybe pearl"
}

test "the keys still work after a click has disabled Trial, or taken Drop it away" {
  tab = open_tab("/")
  for (button, key, glass) in [("Trial", "2", "Gold"), ("Drop it", "3", "Cobalt")] {
    tab.click(button)
    tab.press(key)
    expect tab.texts(css(".glasses [aria-pressed=true]")) == [glass]
    expect tab.count(css(".pane:focus")) == 0
  }
}
