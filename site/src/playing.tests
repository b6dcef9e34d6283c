// Helpers for the page tests, most of which play the first window.
//
// Its front has panes 0 to 7 and its back has 8 to 14, each from the top down. The patches are
// A orange (0 and 8), B cream (1 and 8), C green (3 and 9), D sky (5 and 13) and E violet (6 and
// 14).
import test_tabs { BrowserTab, css, role }
import ./logic/hint { Deduction }
import ./logic/rules { Rules }
import ./words

pub const first_solution: List<Text> = [
  "Ruby", "Pearl", "Cobalt", "Gold", "Ruby", "Cobalt", "Cobalt", "Pearl",
  "Gold", "Cobalt", "Ruby", "Pearl", "Gold", "Pearl", "Ruby",
]

pub fn pane(number: Int) -> Text { css("#pane-{number}") }

// Picks a glass and clicks a pane, after turning to its sheet if the two are together.
pub fn color(tab: BrowserTab, number: Int, glass: Str) {
  if tab.is_enabled(role(:button, "Front")) {
    tab.click(role(:button, if number < 8 { "Front" } else { "Back" }))
  }

  tab.click(glass)
  tab.click(pane(number))
}

// Colors the first `count` panes correctly.
pub fn solve(tab: BrowserTab, count: Size = 15) {
  for number, glass in first_solution[..count] { color(tab, number, glass) }
}

// The symbols that are drawn in a pane.
pub fn symbols_in(tab: BrowserTab, number: Int) -> List<Text> {
  names: List<Text> = ["heart", "star", "moon", "ring"]
  names.filter(name => tab.count(css("[data-pane='{number}'] [data-symbol={name}]")) > 0)
}

// The message as a screen reader gets it.
pub fn spoken(tab: BrowserTab) -> Text { tab.texts(css(".message :is(p, li)")).join(" ") }

// The message as it's seen.
pub fn message(tab: BrowserTab) -> Text {
  var text = spoken(tab)
  for unseen in tab.texts(css(".message .sr-only")) {
    text = text.replace(" {unseen}", "").replace("{unseen} ", "")
  }

  // A hidden name is read back with a space after it, which isn't drawn.
  text.replace(" .", ".")
}

// An explanation's sentences as they're seen, for a test that has no page.
pub fn seen_objections(deduction: Deduction, rules: Rules) -> List<Text> {
  words.objections(deduction, rules).map(
    sentence => sentence
      .map(phrase => match phrase {
        :plain(text) => text
        :pane(number) => words.tag(deduction, number)
      })
      .join("")
  )
}

// Every pane's number in a trial, as it's drawn, in the order of the panes.
pub fn step_numbers(tab: BrowserTab) -> List<Text> { tab.texts(css(".step")) }

// What a screen reader hears of the panes that aren't empty.
pub fn held(tab: BrowserTab) -> List<Text> {
  List
    .filled_by(tab.count(css(".pane")), number => tab.name_of(pane(number)))
    .filter(name => not name.ends_with(", empty"))
}

pub fn is_in_trial(tab: BrowserTab) -> Bool { tab.is_visible("Drop it") }

pub fn are_apart(tab: BrowserTab) -> Bool { tab.count(css(".stage.apart")) == 1 }

// Whether the sun shines through the window. It's never drawn twice.
pub fn is_lit(tab: BrowserTab) -> Bool {
  count = tab.count(css(".sunlight"))
  expect count <= 1
  count == 1
}

pub fn note(tab: BrowserTab, number: Int, glasses: [Str]) {
  tab.click("Notes")
  for glass in glasses { color(tab, number, glass) }
  tab.click("Notes")
}

// The panes that are outlined because nothing fits them, going by the outlines' shapes.
pub fn outlined(tab: BrowserTab) -> List<Int> {
  if tab.count(css(".stuck")) == 0 { return [] }
  List.filled_by(tab.count(css(".pane")), number => number).filter(number => {
    outline = tab.attribute(pane(number), "d") else panic("a pane has an outline")
    tab.count(css(".glazing:has(#pane-{number}) .stuck[d='{outline}']")) == 1
  })
}

// Whether no other sheet lies over the pane.
pub fn is_uncovered(tab: BrowserTab, number: Int) -> Bool {
  are_apart(tab) or tab.count(css(".active #pane-{number}")) == 1
}

// Whether the pane is uncovered, and has the one outline that a message points at.
pub fn is_pointed_out(tab: BrowserTab, number: Int) -> Bool {
  is_uncovered(tab, number)
    and tab.count(css(".remarked")) == 1
    and tab.attribute(css(".glazing:has(#pane-{number}) .remarked"), "d")
      == tab.attribute(pane(number), "d")
}

pub fn tab_forward_to(tab: BrowserTab, target: Str) {
  for _ in 0..30 {
    if not tab.is_focused(target) { tab.press("tab") }
  }

  expect tab.is_focused(target)
}

// In Rose 12, whose back starts at 17, these go in back panes 6, 1 and 4. Nothing then fits
// pane 24.
pub const rose_steps: List<(Int, Text)> = [(22, "Pearl"), (17, "Ruby"), (20, "Gold")]
