// That the symbols look like their names is checked on the screen, by test/painting.py.
import test_tabs { css, open_tab }
import ../catalog
import ../design { Design }
import ../playing { color, solve }
import ../words

test "every symbol on the page is drawn as its own glass's shape" with test_tabs {
  tab = open_tab("/")
  solve(tab, 4)
  tab.click("Notes")
  for glass in Glass.all { color(tab, 9, words.capitalized(glass.name)) }
  tab.click("How to play")
  for place in [".glasses", ".label .roundel", ".note", ".clues", ".patches", ".chart"] {
    for glass in Glass.all {
      marks = "{place} .mark.{glass.name}"
      expect tab.count(css(marks)) > 0
      expect tab.count(css("{marks}[d='{drawing(glass.symbol)}']")) == tab.count(css(marks))
    }
  }
}

// A note's radius is about 8.5, so this lets a badge clip a corner, but not hide the shape.
test "in every window, a badge and its cross leave the notes beside them readable" {
  set_time_limit(5m)
  design = Design(each(catalog.all()))
  for patch in design.patches {
    cross = Circle { ..verdict, center: patch.room.center + verdict.center }
    for pane in [patch.front, patch.back] {
      for glass in Glass.all {
        note = design.labels[pane] + note_spot(glass)
        expect [patch.badge(), cross].all(it => note.distance_to(it.center) - it.radius > 6.5)
      }
    }
  }
}
