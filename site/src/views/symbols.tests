// That the symbols look like their names is checked on the screen, by test/painting.py.
import test_tabs { css, open_tab }
import ../playing { color, solve }
import ../words

test "every symbol on the page is drawn as its own glass's shape" with test_tabs {
  tab = open_tab("/")
  solve(tab, 4)
  tab.click("Notes")
  for glass in Glass.all { color(tab, 9, words.capitalized(glass.name)) }
  tab.click("How to play")
  for place in [".glasses", ".label .roundel", ".note", ".clues", ".patches", ".chart"] {
    for glass in Glass.all {
      marks = "{place} .mark.{glass.name}"
      expect tab.count(css(marks)) > 0
      expect tab.count(css("{marks}[d='{drawing(glass.symbol)}']")) == tab.count(css(marks))
    }
  }
}
