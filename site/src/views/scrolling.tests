// The stage brings each message into sight, with the pane that it's about. Many of these use keys
// and events, since a test's click would scroll the page by itself.
import test_tabs { BrowserTab, css, open_tab, wait }
import ../catalog { WindowId }
import ../design { Design }
import ../logic/board { Board }
import ../logic/glass { Glass }
import ../logic/hint { hint_for }
import ../playing {
  color, first_solution, message, pane, rose_steps, seen_objections, symbols_in, tab_forward_to,
}
import ../progress { Work }
import ../storing { resume }
import ./screens { Screen, is_clear_of_controls, is_in_sight, is_on_screen, phone, resize, screens }

with test_tabs

// How far a player may have scrolled the page by hand.
const to_top = -2000.0
const to_bottom = 2000.0

const outline = css(".remarked")

// Checks that the whole message is on the screen. The `marks` are the parts of the window that it
// speaks of, which are only scrolled to once the sheets have stopped gliding.
fn check_message(tab: BrowserTab, start: Str, screen: Screen, marks: [Text] = []) {
  if not marks.is_empty() { wait(700ms) }
  for mark in marks { expect is_in_sight(tab, mark, screen) }
  expect message(tab).starts_with(start)
  expect is_on_screen(tab, css(".message, .message :is(p, li, button)"), screen)
}

// Puts a glass in a pane, without scrolling to either.
fn put(tab: BrowserTab, number: Int, glass: Str) {
  tab.fire_event(glass, "click")
  tab.fire_event(pane(number), "click")
}

fn scroll_away_from(tab: BrowserTab, number: Int, screen: Screen) {
  tab.scroll_by(css(".stage"), 0.0, if number < 8 { to_bottom } else { to_top })
  wait(1s)
  expect not is_in_sight(tab, pane(number), screen)
}

// Follows the hints through a window, and returns the board whose hint has the most to say.
fn wordiest_board(id: WindowId) -> Board {
  var board = Board(Design(id).puzzle), wordiest = copy board, most = 0
  while hint_for(board) is some(:deduction(deduction)) {
    length = seen_objections(deduction, board.puzzle.rules).join(" ").size
    if length > most { (wordiest, most) = (board, length) }
    board.place(deduction.move)
  }

  wordiest
}

// The first window, full and right but for its last pane, which wants the ruby that's in hand.
fn one_move_from_the_end() -> Work {
  Work {
    placed: first_solution[..14].map(name => Glass.from_name(name.lower_ascii()))
      + [some(Glass.cobalt)],
  }
}

// The keys.

test "on a small screen, the pane that the keys move to is in sight" {
  set_time_limit(2m)
  screen = each((320, 568), (375, 553), (568, 320))
  tab = phone(screen)
  tab.click("Apart")
  wait(1s)
  for key in ["f", "right", "right", "down", "down", "right", "right", "f", "up", "up", "left"] {
    tab.press(key)
    expect is_in_sight(tab, css(".pane:focus"), screen)
  }
}

// Hints.

test "on any screen, the longest hint comes wholly into sight at each stage, with its pane" {
  set_time_limit(10m)
  (tab, id) = (phone(), WindowId { frame: :rose, number: 10 })
  tab.set_frame_rate(4)
  resume(tab, id, Work.of(wordiest_board(id)))
  for screen in screens {
    resize(tab, screen)
    for (distance, start) in [(to_bottom, "The outlined pane"), (to_top, "Not ruby")] {
      tab.scroll_by(css(".bench"), 0.0, distance)
      tab.press("h")
      check_message(tab, start, screen, marks: [outline])
    }

    for key in ["h", "ctrl+z", "s"] { tab.press(key) }
  }
}

// These windows have the longest explanations in the catalog.
test "on a small screen, a hint's pane is in sight at each stage, however much the hint says" {
  set_time_limit(3m)
  slug = each("lancet-11", "rose-8", "rose-9", "rose-10")
  id = WindowId.from_slug(slug) else panic("it's in the catalog")
  screen = each((320, 568), (375, 553), (568, 320))
  tab = phone(screen)
  resume(tab, id, Work.of(wordiest_board(id)))
  for arrangement in ["Together", "Apart"] {
    tab.reload()
    tab.click(arrangement)
    for _ in 0..2 {
      tab.click("Hint")
      wait(1s)
      expect is_in_sight(tab, outline, screen)
    }
  }
}

test "on a phone, a long explanation doesn't cover the pane that it's about" {
  set_time_limit(2m)
  screen = (375, 553)
  tab = phone(screen)
  tab.visit("/?window=rose-10")
  while tab.count(css(".tag")) == 0 { tab.click("Hint") }
  wait(2s)
  expect is_in_sight(tab, outline, screen)
}

test "on a phone on its side, a hint can be read with its pane in sight" {
  set_time_limit(2m)
  screen = each((667, 375), (568, 320), (844, 390))
  tab = phone(screen)
  tab.visit("/?window=rose-12")
  for (button, next) in [("Hint", "Explain"), ("Explain", "Make it cobalt")] {
    tab.tap(button)
    wait(1s)
    expect is_on_screen(tab, css(".message"), screen) and is_on_screen(tab, next, screen)
    expect is_in_sight(tab, outline, screen)
  }
}

test "on a phone, a hint on the lower sheet is scrolled into sight" {
  screen = (390, 800)
  tab = phone(screen)
  tab.click("Apart")
  wait(1s)
  expect not is_clear_of_controls(tab, pane(8))
  tab.click("Hint")
  wait(2s)
  expect is_in_sight(tab, pane(8), screen)
}

test "a hint comes wholly into sight again when the phone is turned" {
  set_time_limit(2m)
  tab = phone((320, 568))
  tab.visit("/?window=rose-8")
  for _ in 0..2 { tab.tap("Hint") }
  wait(1s)
  for screen in [(568, 320), (320, 568)] {
    resize(tab, screen)
    check_message(tab, "Not ruby", screen, marks: [outline])
  }
}

test "on the smallest screens, each press of a hint brings its pane back, as tabbing to its button does" {
  set_time_limit(3m)
  screen = each((320, 568), (568, 320))
  (tab, button) = (phone(screen), css(".message button"))
  put(tab, 0, "Cobalt")
  tab.press("s")
  wait(1s)
  for (number, goes_on) in [(0, true), (0, false), (8, true), (8, true), (8, false)] {
    scroll_away_from(tab, number, screen)
    tab.fire_event("Hint", "click")
    wait(1s)
    expect is_in_sight(tab, pane(number), screen)
    if not goes_on { continue }

    tab.focus("Undo")
    scroll_away_from(tab, number, screen)
    tab_forward_to(tab, button)
    wait(1s)
    expect is_in_sight(tab, pane(number), screen)
    expect is_on_screen(tab, css(".message"), screen)
  }
}

test "once a hint has colored its pane, sliding the sheets doesn't scroll back to it" {
  set_time_limit(2m)
  screen = (320, 568)
  tab = phone(screen)
  for _ in 0..3 { tab.fire_event("Hint", "click") }
  wait(1s)
  expect is_in_sight(tab, pane(8), screen)
  tab.fire_event("Apart", "click")
  wait(2s)
  expect not is_clear_of_controls(tab, pane(8))
}

test "a hint that's partly off the screen stays still under the pointer that presses its button" {
  (tab, id) = (open_tab("/"), WindowId { frame: :rose, number: 10 })
  tab.resize(568, 320)
  resume(tab, id, Work.of(wordiest_board(id)))
  for _ in 0..2 { tab.press("h") }
  wait(1s)
  tab.scroll_by(css(".bench"), 0.0, -20.0)
  wait(1s)
  button = css(".message button")
  tab.point_at(button, 10.0, 3.0)
  expect not is_on_screen(tab, css(".message"), (568, 320))
  before = tab.bounding_box(css(".message"))
  tab.pointer_down()
  wait(1s)
  expect tab.is_focused(button) and tab.bounding_box(css(".message")) == before
  tab.pointer_up()
  expect message(tab).ends_with("panes colored.")
}

// Refusals, and the finale.

test "on any screen, each refusal, a mistake's hint and the finale come wholly into sight" {
  set_time_limit(10m)
  tab = phone()
  tab.set_frame_rate(4)
  resume(tab, catalog.first, one_move_from_the_end())
  notes = css(".notes")

  // Each row has a scroll, what's pressed, how the message starts, and what it points at.
  turns: List<(F64, List<Text>, Text, List<Text>)> = [
    (to_top, [pane(2)], "That pane shares", []),
    (to_bottom, [pane(2)], "That pane shares", []),
    (to_top, [notes, pane(2)], "Notes go on empty panes", []),
    (to_top, [notes, "Hint"], "The outlined pane", [outline]),
    (to_bottom, [pane(14)], "The sun comes through", []),
  ]

  for screen in screens {
    resize(tab, screen)
    for (distance, targets, start, marks) in turns {
      tab.scroll_by(css(".bench"), 0.0, distance)
      for target in targets { tab.fire_event(target, "click") }
      check_message(tab, start, screen, marks: marks)
    }

    tab.press("ctrl+z")
  }
}

test "on a phone on its side, a refusal and the finale are in sight" {
  set_time_limit(2m)
  screen = (667, 375)
  tab = phone(screen)
  for number in [0, 2] { color(tab, number, "Ruby") }
  expect symbols_in(tab, 2) == []
  expect message(tab) == "That pane shares an edge with a ruby one, so it can't be ruby too."
  expect is_on_screen(tab, css(".refusal"), screen)
  for number in 1..15 { color(tab, number, first_solution[number]) }
  expect is_on_screen(tab, "Next: Chapel 2", screen)
}

test "on an upright phone, a refusal leaves the page where it was" {
  tab = phone((320, 568))
  tab.click("Apart")
  wait(1s)
  color(tab, 8, "Ruby")
  before = tab.bounding_box(pane(9))
  tab.fire_event(pane(9), "click")
  expect tab.count(css(".refusal")) == 1 and tab.bounding_box(pane(9)) == before
}

// Trials.

// Two guesses, two stuck panes and a refusal make the most that a trial has to say.
test "on any screen, a trial's message and buttons come wholly into sight, with a dead end's first pane" {
  set_time_limit(10m)
  tab = phone()
  tab.set_frame_rate(4)
  for screen in screens {
    resize(tab, screen)
    tab.scroll_by(css(".bench"), 0.0, to_top)
    put(tab, 0, "Gold")
    tab.fire_event("Trial", "click")
    check_message(tab, "No trial can open", screen, marks: [pane(8)])

    put(tab, 0, "Gold")
    tab.scroll_by(css(".bench"), 0.0, to_bottom)
    tab.fire_event("Trial", "click")
    check_message(tab, "A trial is open", screen)

    for (number, glass) in [(2, "Ruby"), (4, "Pearl"), (12, "Gold")] { put(tab, number, glass) }
    tab.scroll_by(css(".bench"), 0.0, to_bottom)
    put(tab, 8, "Gold")
    check_message(tab, "Step 4 is forced", screen, marks: [pane(0)])

    tab.scroll_by(css(".bench"), 0.0, to_top)
    put(tab, 4, "Ruby")
    check_message(tab, "Ruby doesn't fit", screen, marks: [pane(0)])
    tab.fire_event("Drop it", "click")
  }
}

test "on the smallest screens, a dead end is in sight with its pane, however it comes" {
  set_time_limit(3m)
  screen = each((568, 320), (320, 568))
  tab = phone(screen)
  tab.visit("/?window=rose-12")
  tab.tap("Trial")
  for (number, glass) in rose_steps { put(tab, number, glass) }
  check_message(tab, "Step 3 is forced", screen, marks: [pane(24)])
  expect tab.texts(css(".message button")) == ["Keep it", "Drop it", "Rule it out"]
  tab.tap("Rule it out")
  tab.tap("Together")
  tab.press("ctrl+z")
  check_message(tab, "Step 3 is forced", screen, marks: [pane(24)])
  tab.reload()
  check_message(tab, "Step 3 is forced", screen, marks: [pane(24)])
  resize(tab, (screen.1, screen.0))
  check_message(tab, "Step 3 is forced", (screen.1, screen.0), marks: [pane(24)])
}

test "on any screen, what Rule it out says comes wholly into sight, with its pane" {
  set_time_limit(10m)
  tab = phone()
  tab.set_frame_rate(4)
  put(tab, 2, "Cobalt")
  tab.fire_event("Trial", "click")
  for screen in screens {
    resize(tab, screen)
    for (number, glass, distance) in [(0, "Gold", to_bottom), (9, "Gold", to_top)] {
      put(tab, number, glass)
      tab.scroll_by(css(".stage"), 0.0, distance)
      tab.fire_event("Rule it out", "click")
      check_message(tab, "{glass} is ruled out", screen, marks: [outline, pane(number)])
      for _ in 0..2 { tab.press("ctrl+z") }
    }
  }
}
