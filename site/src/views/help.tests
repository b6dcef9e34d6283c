import test_tabs { open_tab, role }

with test_tabs

test "the help gives three ways to start" {
  tab = open_tab("/?window=chapel-2")
  tab.click("How to play")
  for advice in [
    "A good start is a pane with two patches in it",
    "A patch of one glass twice settles both of its panes.",
    "Failing those, suppose a glass for a pane, follow what it forces, and rule it out if some pane is left with none.",
  ] {
    expect tab.has_text(role(:dialog), advice)
  }
}
