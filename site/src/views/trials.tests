import test_tabs { BrowserTab, css, open_tab, wait }
import ../playing {
  are_apart, color, held, is_in_trial, is_lit, is_pointed_out, message, note, outlined, pane,
  rose_steps, solve, spoken, step_numbers, symbols_in,
}

with test_tabs

fn in_trial(address: Str = "/") -> BrowserTab {
  tab = open_tab(address)
  tab.click("Trial")
  tab
}

test "a trial turns Notes off and parts the sheets, which can still be slid" {
  tab = open_tab("/")
  if each(false, true) { tab.click("Notes") }
  tab.press("t")
  expect message(tab).starts_with("A trial is open.") and are_apart(tab)
  expect tab.attribute("Notes", "aria-pressed") == "false"
  tab.click("Together")
  color(tab, 8, "Gold")
  expect not are_apart(tab) and held(tab) == ["Back pane 1, gold, step 1"]
}

test "a trial leaves firm glass and notes alone, and is dropped or kept" {
  tab = open_tab("/")
  color(tab, 0, "Ruby")
  note(tab, 1, ["Cobalt"])
  tab.click("Trial")
  work: List<Text> = ["Front pane 1, ruby", "Front pane 2, maybe cobalt"]
  firm = "That glass is firm, so it can't be changed during a trial."
  for (number, tool, why) in [
    (0, "Erase", firm),
    (0, "Ruby", firm),
    (0, "Gold", firm),
    (1, "Erase", "Your notes can't be changed during a trial."),
    (2, "Ruby", "Ruby doesn't fit that pane: it shares an edge with a ruby pane."),
    (1, "Cobalt", "Cobalt doesn't fit that pane: patch B is gold + pearl."),
  ] {
    color(tab, number, tool)
    expect message(tab) == why and held(tab) == work
    expect tab.count(css(".clash")) == if number == 2 { 1 } else { 0 }
  }

  before = tab.screen()
  for key in ["h", "n", "t"] {
    tab.press(key)
    expect tab.screen() == before
  }

  for button in ["Trial", "Notes", "Hint", "Start over"] { expect tab.is_disabled(button) }
  color(tab, 8, "Gold")
  color(tab, 1, "Pearl")
  expect tab.texts(css(".patches .made b")) == ["A: Orange", "B: Cream"]
  expect tab.texts(css(".back .made")) == ["A", "B"]
  expect symbols_in(tab, 1) == ["ring"] and step_numbers(tab) == ["2", "1"]
  expect tab.attribute(css(".back .stain:first-child"), "fill") == "#f5bb1d"
  expect tab.attribute(css(".blend:nth-child(2)"), "fill") == "#f4711c"

  tab.click("Drop it")
  expect held(tab) == work and tab.count(css(".made")) == 0 and not is_in_trial(tab)
  tab.click("Undo")
  tab.click("Keep it")
  expect message(tab) == "3 of 15 panes colored." and step_numbers(tab) == []
}

test "a refused change to a step takes out no later step, and leaves Redo" {
  tab = in_trial()
  for (number, glass) in [(8, "Gold"), (0, "Ruby"), (1, "Pearl")] { color(tab, number, glass) }
  tab.click("Undo")
  color(tab, 8, "Cobalt")
  expect step_numbers(tab) == ["2", "1"] and tab.is_enabled("Redo")
  color(tab, 8, "Gold")
  expect step_numbers(tab) == [] and is_in_trial(tab)
}

test "a trial that Undo reopens turns Notes off again" {
  tab = in_trial()
  for button in ["Drop it", "Notes", "Undo"] { tab.click(button) }
  expect is_in_trial(tab) and tab.attribute("Notes", "aria-pressed") == "false"
  tab.click("Undo")
  expect not is_in_trial(tab) and tab.is_disabled("Undo")
}

test "a right guess is still a guess, and the step that fills the window keeps the trial" {
  tab = in_trial()
  solve(tab, 2)
  expect spoken(tab) == "Step 2 (front pane 2) is a guess: another glass fitted too."
  for number in 2..14 { color(tab, number, playing.first_solution[number]) }
  expect message(tab) == "Step 14 is forced: only pearl fitted."
  expect tab.name_of(pane(11)) == "Back pane 4, pearl, step 12, a guess"
  expect tab.name_of(pane(12)) == "Back pane 5, gold, step 13, forced"
  numbers: List<Text> = [
    "1", "2?", "3?", "4", "5", "6?", "7", "8", "9", "10", "11?", "12?", "13", "14",
  ]
  expect step_numbers(tab) == numbers

  color(tab, 14, "Ruby")
  expect is_lit(tab) and not are_apart(tab) and step_numbers(tab) == []
  tab.press("t")
  expect tab.is_disabled("Trial") and message(tab).starts_with("The sun comes through.")
  tab.click("Chapel 1")
  expect tab.name_of(css(".lit")) == "Chapel 1, finished"
  tab.click("Close")
  tab.click("Undo")
  expect is_in_trial(tab) and step_numbers(tab) == numbers and are_apart(tab)
}

test "no trial opens on a crossed patch, or on a pane that nothing fits" {
  tab = open_tab("/")
  color(tab, 0, "Cobalt")
  tab.click("Trial")
  expect message(tab) == "No trial can open while patch A is crossed." and not is_in_trial(tab)
  color(tab, 0, "Gold")
  tab.press("t")
  expect spoken(tab) == "No trial can open while nothing fits the outlined pane (back pane 1) ."
  expect not is_in_trial(tab) and outlined(tab) == [8] and are_apart(tab)
  color(tab, 0, "Ruby")
  tab.press("t")
  expect is_in_trial(tab) and outlined(tab) == []
}

test "forced steps lead to a dead end, which rules the first one out" {
  tab = in_trial("/?window=rose-12")
  for (number, glass) in rose_steps { color(tab, number, glass) }
  steps: List<Text> = [
    "Back pane 1, ruby, step 2, forced",
    "Back pane 4, gold, step 3, forced",
    "Back pane 6, pearl, step 1",
  ]
  dead_end = "Dead end: nothing fits the outlined pane (back pane 8) ."
  expect spoken(tab) == "Step 3 (back pane 4) is forced: only gold fitted. {dead_end}"
  expect held(tab) == steps and step_numbers(tab) == ["2", "3", "1"]
  expect outlined(tab) == [24] and tab.is_disabled("Keep it")

  color(tab, 4, "Cobalt")
  expect spoken(tab) == "Erase, change or undo a step before you take another. {dead_end}"
  expect held(tab) == steps

  tab.click("Together")
  tab.click("Rule it out")
  expect tab.count(css(".pane")) == 34 and held(tab) == ["Back pane 6, maybe cobalt"]
  expect symbols_in(tab, 22) == ["moon"] and outlined(tab) == [] and not is_in_trial(tab)

  tab.click("Undo")
  expect held(tab) == steps and outlined(tab) == [24]
  tab.click("Drop it")
  expect held(tab) == []
}

test "a dead end after a guess rules nothing out, and goes when the guess is changed" {
  tab = in_trial()
  color(tab, 8, "Gold")
  color(tab, 2, "Ruby")
  expect message(tab)
    == "Step 2 is a guess: another glass fitted too. Dead end: nothing fits the outlined pane. The guess may be to blame."
  expect outlined(tab) == [0] and not tab.is_visible("Rule it out")
  color(tab, 2, "Cobalt")
  expect message(tab) == "Step 2 is a guess: another glass fitted too."
  expect step_numbers(tab) == ["2?", "1"] and outlined(tab) == [] and tab.is_enabled("Keep it")
  color(tab, 8, "Erase")
  expect held(tab) == [] and is_in_trial(tab)
}

test "ruling out leaves a pane its other notes, or else the other glasses that fit" {
  has_notes = each(true, false)
  tab = open_tab("/")
  if has_notes { note(tab, 0, ["Gold", "Pearl"]) }
  tab.click("Trial")
  color(tab, 0, "Gold")
  expect message(tab) == "Step 1 supposes gold. Dead end: nothing fits the outlined pane."
  expect outlined(tab) == [8]
  tab.click("Rule it out")
  expect held(tab) == ["Front pane 1, maybe {if has_notes { "pearl" } else { "ruby" }}"]
}

test "each pane of a dead end is outlined and named" {
  tab = in_trial()
  for (number, glass) in [(2, "Ruby"), (4, "Pearl"), (12, "Gold"), (8, "Gold")] {
    color(tab, number, glass)
  }

  expect outlined(tab) == [0, 1]
  expect spoken(tab).ends_with(
    "nothing fits the 2 outlined panes (front pane 1, front pane 2) . One of the guesses may be to blame."
  )
}

test "the sheets part for a dead end that's on the one underneath" {
  tab = in_trial()
  tab.click("Together")
  color(tab, 0, "Gold")
  expect outlined(tab) == [8] and are_apart(tab)
}

const gold_is_out = "Gold is ruled out for the outlined pane."
const caution = "That holds only if the glass you've put in is right."

fn rule_gold_out(tab: BrowserTab, number: Int) {
  tab.click("Trial")
  color(tab, number, "Gold")
  tab.click("Rule it out")
}

test "Rule it out says what it did, and outlines the pane, even one that's left blank" {
  tab = open_tab("/")
  note(tab, 0, ["Gold"])
  rule_gold_out(tab, 0)
  expect held(tab) == [] and message(tab) == gold_is_out and is_pointed_out(tab, 0)
  expect spoken(tab) == "Gold is ruled out for the outlined pane (front pane 1) ."
}

test "Rule it out says that it relies on the firm glass, whether that's wrong or right" {
  (firm, number, left) = each(("Ruby", 3, "cobalt"), ("Cobalt", 0, "ruby"))
  tab = open_tab("/")
  color(tab, 2, firm)
  rule_gold_out(tab, number)
  expect tab.name_of(pane(number)) == "Front pane {number + 1}, maybe {left}"
  expect message(tab) == "{gold_is_out} {caution}" and is_pointed_out(tab, number)
  tab.click("Undo")
  expect message(tab).starts_with("Step 1 supposes gold. Dead end:")
  expect not message(tab).contains("ruled out") and tab.count(css(".remarked")) == 0
}

test "what Rule it out says stays until the next change or message" {
  tab = open_tab("/")
  note(tab, 0, ["Gold"])
  rule_gold_out(tab, 0)

  // There's nothing for Delete or the eraser to take.
  for key in ["delete", "e", "enter", "right", "f", "s", "n", "n", "1", "ctrl+shift+z"] {
    tab.press(key)
    expect message(tab) == gold_is_out
    expect tab.attribute(css(".remarked"), "d") == tab.attribute(pane(0), "d")
  }

  key = each("enter", "h", "t")
  tab.press(key)
  expect not message(tab).contains("ruled out")
  expect if key == "h" { is_pointed_out(tab, 8) } else { tab.count(css(".remarked")) == 0 }
}

test "Trial names each patch that's crossed, and leaves the sheets together" {
  tab = open_tab("/")
  for (number, glass) in [(0, "Cobalt"), (5, "Ruby"), (6, "Gold")] { color(tab, number, glass) }
  tab.click("Trial")
  expect message(tab) == "No trial can open while patches A, D, E are crossed."
  expect not are_apart(tab)
  color(tab, 6, "Erase")
  tab.click("Trial")
  expect message(tab) == "No trial can open while patches A, D are crossed."
}

test "a refused step lights one edge, where a refused glass lights them all" {
  tab = open_tab("/")
  for number in [0, 4] { color(tab, number, "Ruby") }
  tab.click("Trial")
  color(tab, 2, "Ruby")
  expect message(tab) == "Ruby doesn't fit that pane: it shares an edge with a ruby pane."
  expect tab.count(css(".clash")) == 1
  tab.click("Drop it")
  color(tab, 2, "Ruby")
  expect message(tab) == "That pane shares an edge with a ruby one, so it can't be ruby too."
  expect tab.count(css(".clash")) == 2
}

test "a trial refuses to erase notes that are hidden, and leaves the sheets together" {
  tab = open_tab("/")
  note(tab, 2, ["Gold"])
  for button in ["Trial", "Together"] { tab.click(button) }
  color(tab, 2, "Erase")
  expect message(tab) == "Your notes can't be changed during a trial."
  expect held(tab) == ["Front pane 3, maybe gold"] and not are_apart(tab)
}

test "another tab and a reload get Rule it out's note, but not its words or its outline" {
  (one, other) = (open_tab("/"), open_tab("/"))
  rule_gold_out(one, 0)
  expect message(one) == gold_is_out
  one.reload()
  for tab in [one, other] {
    expect held(tab) == ["Front pane 1, maybe ruby"] and tab.count(css(".remarked")) == 0
    expect message(tab).starts_with("Pick a glass, then a pane.")
  }

  expect not are_apart(one)
}
