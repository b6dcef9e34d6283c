import test_tabs { open_tab, role }
import ../catalog
import ../design { Design }
import ../logic/rules { Rules }

with test_tabs

test "the help gives three ways to start" {
  tab = open_tab("/?window=chapel-2")
  tab.click("How to play")
  for advice in [
    "A good start is a pane with two patches in it",
    "A patch of one glass twice settles both of its panes.",
    "Failing those, suppose a glass for a pane, follow what it forces, and rule it out if some pane is left with none.",
  ] {
    expect tab.has_text(role(:dialog), advice)
  }
}

// Some words of the simplest advice that gets a player started on these rules.
fn way_in(rules: Rules) -> Text {
  patched: List<Size> = rules.clues.flat_map(clue => [clue.front, clue.back])
  if Set.of(patched).size < patched.size { return "a pane with two patches" }
  if rules.clues.any(clue => clue.blend.is_plain()) { "one glass twice" } else { "suppose a glass" }
}

test "the help has a way in for every window" {
  set_time_limit(5m)
  tab = open_tab("/")
  tab.click("How to play")
  for id in catalog.all() {
    expect tab.has_text(role(:dialog), way_in(Design(id).puzzle.rules))
  }
}

test "the help says that a glass clears notes" {
  tab = open_tab("/")
  tab.click("How to play")
  expect tab.has_text(role(:dialog), "clears that glass from its neighbors' notes")
}

test "the help explains trials, and lists their key" {
  tab = open_tab("/")
  tab.click("How to play")
  for term in [
    "firm", "numbered step", "forced", "guess", "dead end", "Keep it", "Drop it", "Rule it out",
    "Open a trial",
  ] {
    expect tab.has_text(role(:dialog), term)
  }
}
