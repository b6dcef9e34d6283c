// These need a real layout, so they run in Chromium.
import test_tabs { BoundingBox, BrowserTab, css, open_tab, wait }
import ../catalog { WindowId }
import ../design { Design }
import ../logic/board { Board }
import ../logic/glass { Glass }
import ../logic/hint { hint_for }
import ../playing {
  color, first_solution, message, pane, rose_steps, seen_objections, solve, symbols_in,
  tab_forward_to,
}
import ../progress { Work }
import ../storing { resume }
import ./screens { Screen, is_clear_of_controls, is_in_sight, is_on_screen, phone, resize, screens }

with test_tabs

test "the sheets part without overlapping, and stay on the stage, at every size" {
  set_time_limit(2m)
  screen = each((320, 640), (390, 800), (844, 390), (820, 1180), (1440, 900))
  tab = phone(screen)
  tab.visit("/?window=rose-1")
  tab.click("Apart")
  wait(1s)
  (stage, rims) = (tab.bounding_box(css(".stage")), tab.bounding_boxes(css(".rim")))
  expect not rims[0].overlaps(rims[1]) and not tab.overflows_horizontally(css("html"))
  for rim in rims {
    expect rim.x >= stage.x and rim.x + rim.width <= stage.x + stage.width
    expect rim.y >= stage.y and rim.y + rim.height <= stage.y + stage.height
  }
}

test "a tap lands on the sheet that's on top" {
  tab = phone()
  for side in ["Front", "Back"] {
    tab.tap(side)
    box = tab.bounding_box(css(".window"))
    tab.finger_down(css(".stage"), box.x + 0.3 * box.width, 0.85 * box.height)
    tab.finger_up()
  }

  expect symbols_in(tab, 5) == ["heart"] and symbols_in(tab, 13) == ["heart"]
}

test "on a phone, a hint on the lower sheet is scrolled into sight" {
  screen = (390, 800)
  tab = phone(screen)
  tab.click("Apart")
  wait(1s)
  expect not is_clear_of_controls(tab, pane(8))
  tab.click("Hint")
  wait(2s)
  expect is_in_sight(tab, pane(8), screen)
}

test "on a phone, a long explanation doesn't cover the pane that it's about" {
  set_time_limit(2m)
  screen = (375, 553)
  tab = phone(screen)
  tab.visit("/?window=rose-10")
  while tab.count(css(".tag")) == 0 { tab.click("Hint") }
  wait(2s)
  expect is_in_sight(tab, outline, screen)
}

test "on a phone, the finished window and its light are both in sight" {
  set_time_limit(2m)
  screen = each((390, 800), (320, 568))
  tab = phone(screen)
  tab.click("Apart")
  solve(tab)
  wait(4s)
  expect is_in_sight(tab, css(".front .rim"), screen)
  expect is_clear_of_controls(tab, css(".sunlight g"))
  expect is_on_screen(tab, "Next: Chapel 2", screen)
}

test "a tap on each badge reaches that patch's two panes" {
  set_time_limit(2m)
  tab = phone()
  for i, (front, back) in [(0, 8), (1, 8), (3, 9), (5, 13), (6, 14)] {
    for side in ["Front", "Back"] {
      tab.tap(side)
      badge = tab.bounding_box(css(".front .clues > :nth-child({i + 1}) .disc"))
      tab.finger_down(css(".game"), badge.x + badge.width / 2.0, badge.y + badge.height / 2.0)
      tab.finger_up()
    }

    expect symbols_in(tab, front) == ["heart"] and symbols_in(tab, back) == ["heart"]
    tab.tap("Start over")
    tab.tap("Clear the window")
  }
}

test "a phone on its side draws the patches nearly as large as it does upright" {
  badge = css(".front .clues > :first-child .disc")
  upright = phone((375, 667)).bounding_box(badge).width
  expect phone((667, 375)).bounding_box(badge).width > 0.8 * upright
}

fn is_across(inner: BoundingBox, outer: BoundingBox) -> Bool {
  inner.x >= outer.x and inner.x + inner.width <= outer.x + outer.width
}

// The design measures a patch in the drawing's own units, which say nothing about its size here.
test "on any screen, the badges are large enough to read, and the slider covers no glass" {
  set_time_limit(3m)
  tab = phone()
  tab.visit("/?window=rose-1")
  tab.tap(each("Together", "Apart"))
  for width in [320, 390, 568, 667, 740, 799, 800, 1024, 1920] {
    for height in [320, 375, 568, 700, 1080] {
      if max(width, height) < 568 { continue }
      tab.resize(width, height)
      wait(2s)
      (stage, rail) = (tab.bounding_box(css(".stage")), tab.bounding_box(css(".rail")))
      expect tab.bounding_boxes(css(".glazing .disc")).all(badge => badge.width >= 16.0)
      expect is_across(rail, stage) and not tab.overflows_horizontally(css("html"))
      for glass in tab.bounding_boxes(css(".own .grain")) {
        expect is_across(glass, stage) and not glass.overlaps(rail)
      }
    }
  }
}

// Follows the hints through a window, and returns the board whose hint has the most to say.
fn wordiest_board(id: WindowId) -> Board {
  var board = Board(Design(id).puzzle), wordiest = copy board, most = 0
  while hint_for(board) is some(:step(step)) {
    length = seen_objections(step, board.puzzle.rules).join(" ").size
    if length > most { (wordiest, most) = (board, length) }
    board.place(step.move)
  }

  wordiest
}

// These windows have the longest explanations in the catalog.
test "on a small screen, a hint's pane is in sight at each stage, however much the hint says" {
  set_time_limit(3m)
  slug = each("lancet-11", "rose-8", "rose-9", "rose-10")
  id = WindowId.from_slug(slug) else panic("it's in the catalog")
  screen = each((320, 568), (375, 553), (568, 320))
  tab = phone(screen)
  resume(tab, id, Work.of(wordiest_board(id)))
  for arrangement in ["Together", "Apart"] {
    tab.reload()
    tab.click(arrangement)
    for _ in 0..2 {
      tab.click("Hint")
      wait(1s)
      expect is_in_sight(tab, outline, screen)
    }
  }
}

test "on a small screen, the pane that the keys move to is in sight" {
  set_time_limit(2m)
  screen = each((320, 568), (375, 553), (568, 320))
  tab = phone(screen)
  tab.click("Apart")
  wait(1s)
  for key in ["f", "right", "right", "down", "down", "right", "right", "f", "up", "up", "left"] {
    tab.press(key)
    expect is_in_sight(tab, css(".pane:focus"), screen)
  }
}

test "on a phone on its side, a hint can be read with its pane in sight" {
  set_time_limit(2m)
  screen = each((667, 375), (568, 320), (844, 390))
  tab = phone(screen)
  tab.visit("/?window=rose-12")
  for (button, next) in [("Hint", "Explain"), ("Explain", "Make it cobalt")] {
    tab.tap(button)
    wait(1s)
    expect is_on_screen(tab, css(".message"), screen) and is_on_screen(tab, next, screen)
    expect is_in_sight(tab, outline, screen)
  }
}

test "on a phone on its side, a refusal and the finale are in sight" {
  set_time_limit(2m)
  screen = (667, 375)
  tab = phone(screen)
  for number in [0, 2] { color(tab, number, "Ruby") }
  expect symbols_in(tab, 2) == []
  expect message(tab) == "That pane shares an edge with a ruby one, so it can't be ruby too."
  expect is_on_screen(tab, css(".refusal"), screen)
  for number in 1..15 { color(tab, number, first_solution[number]) }
  expect is_on_screen(tab, "Next: Chapel 2", screen)
}

// How far a player may have scrolled the page by hand.
const to_top = -2000.0
const to_bottom = 2000.0

const outline = css(".remarked")

// Checks that the whole message is on the screen. The `marks` are the parts of the window that it
// speaks of, which are only scrolled to once the sheets have stopped gliding.
fn check_message(tab: BrowserTab, start: Str, screen: Screen, marks: [Text] = []) {
  if not marks.is_empty() { wait(700ms) }
  for mark in marks { expect is_in_sight(tab, mark, screen) }
  expect message(tab).starts_with(start)
  expect is_on_screen(tab, css(".message, .message :is(p, li, button)"), screen)
}

// This and the next use keys and events, since a test's click would scroll the page by itself.
test "on any screen, the longest hint comes wholly into sight at each stage, with its pane" {
  set_time_limit(10m)
  (tab, id) = (phone(), WindowId { frame: :rose, number: 10 })
  tab.set_frame_rate(4)
  resume(tab, id, Work.of(wordiest_board(id)))
  for screen in screens {
    resize(tab, screen)
    for (distance, start) in [(to_bottom, "The outlined pane"), (to_top, "Not ruby")] {
      tab.scroll_by(css(".bench"), 0.0, distance)
      tab.press("h")
      check_message(tab, start, screen, marks: [outline])
    }

    for key in ["h", "ctrl+z", "s"] { tab.press(key) }
  }
}

// The first window, full and right but for its last pane, which wants the ruby that's in hand.
fn one_move_from_the_end() -> Work {
  Work {
    placed: first_solution[..14].map(name => Glass.from_name(name.lower_ascii()))
      + [some(Glass.cobalt)],
  }
}

test "on any screen, each refusal, a mistake's hint and the finale come wholly into sight" {
  set_time_limit(10m)
  tab = phone()
  tab.set_frame_rate(4)
  resume(tab, catalog.first, one_move_from_the_end())
  notes = css(".notes")

  // Each row has a scroll, what's pressed, how the message starts, and what it points at.
  turns: List<(F64, List<Text>, Text, List<Text>)> = [
    (to_top, [pane(2)], "That pane shares", []),
    (to_bottom, [pane(2)], "That pane shares", []),
    (to_top, [notes, pane(2)], "Notes go on empty panes", []),
    (to_top, [notes, "Hint"], "The outlined pane", [outline]),
    (to_bottom, [pane(14)], "The sun comes through", []),
  ]

  for screen in screens {
    resize(tab, screen)
    for (distance, targets, start, marks) in turns {
      tab.scroll_by(css(".bench"), 0.0, distance)
      for target in targets { tab.fire_event(target, "click") }
      check_message(tab, start, screen, marks: marks)
    }

    tab.press("ctrl+z")
  }
}

test "a hint comes wholly into sight again when the phone is turned" {
  set_time_limit(2m)
  tab = phone((320, 568))
  tab.visit("/?window=rose-8")
  for _ in 0..2 { tab.tap("Hint") }
  wait(1s)
  for screen in [(568, 320), (320, 568)] {
    resize(tab, screen)
    check_message(tab, "Not ruby", screen, marks: [outline])
  }
}

test "on an upright phone, a refusal leaves the page where it was" {
  tab = phone((320, 568))
  tab.click("Apart")
  wait(1s)
  color(tab, 8, "Ruby")
  before = tab.bounding_box(pane(9))
  tab.fire_event(pane(9), "click")
  expect tab.count(css(".refusal")) == 1 and tab.bounding_box(pane(9)) == before
}

// A rose is the widest window, and throws the widest light.
fn finished_rose() -> BrowserTab {
  (tab, id) = (phone(), WindowId { frame: :rose, number: 12 })
  tab.set_frame_rate(4)
  resume(tab, id, Work { placed: Design(id).puzzle.solution.map(glass => some(glass)) })
  wait(4s)
  tab
}

test "on any screen, no control covers a finished window or its light" {
  set_time_limit(5m)
  tab = finished_rose()
  for screen in screens {
    resize(tab, screen)
    for target in [css(".front .rim"), css(".sunlight g")] {
      expect is_clear_of_controls(tab, target)
      expect not tab.bounding_box(target).overlaps(tab.bounding_box(css(".rail")))

      // Where the window is drawn larger, its light may run off the side.
      if screen.0 <= screen.1 <= 667 { expect is_on_screen(tab, target, screen) }
    }
  }
}

fn are_names_clear(tab: BrowserTab) -> Bool {
  (names, rail) = (tab.bounding_boxes(css(".caption")), tab.bounding_box(css(".rail")))
  names.size == 2 and not names.any(name => name.overlaps(rail))
}

test "on a phone on its side, the slider covers neither sheet's name" {
  set_time_limit(2m)
  screen = each((844, 390), (667, 375), (568, 320))
  tab = phone(screen)
  tab.tap("Apart")
  wait(1s)
  expect are_names_clear(tab)
}

test "on any screen, each sheet's name is on the stage, and clear of the slider" {
  set_time_limit(5m)
  is_finished = each(false, true)
  tab = if is_finished { finished_rose() } else { phone() }
  tab.tap("Apart")
  for screen in screens + [(800, 481), (900, 600), (1073, 577), (1920, 481)] {
    resize(tab, screen)
    expect are_names_clear(tab)
    stage = tab.bounding_box(css(".stage"))
    for name in tab.bounding_boxes(css(".caption")) {
      expect is_across(name, stage) and name.y >= stage.y
    }
  }
}

test "on any screen, a finished window that's slid apart has badges large enough to read" {
  set_time_limit(5m)
  tab = finished_rose()
  tab.tap("Apart")
  for screen in screens {
    resize(tab, screen)
    expect tab.bounding_boxes(css(".glazing .disc")).all(badge => badge.width >= 16.0)
  }
}

test "on any screen, the question fits, and a double tap on Start over can't answer yes" {
  set_time_limit(5m)
  tab = phone()
  tab.set_frame_rate(4)
  solve(tab, 1)
  for screen in screens {
    resize(tab, screen)
    tab.tap("Start over")
    wait(1s)
    expect is_on_screen(tab, css("dialog, dialog button"), screen)
    asker = tab.bounding_box(css(".corrections [aria-haspopup]"))
    expect not asker.overlaps(tab.bounding_box("Clear the window"))
    tab.tap("Keep my work")
  }
}

// This uses an event, since a test's click would scroll the page by itself.
fn put(tab: BrowserTab, number: Int, glass: Str) {
  tab.fire_event(glass, "click")
  tab.fire_event(pane(number), "click")
}

test "on the smallest screens, a dead end is in sight with its pane, however it comes" {
  set_time_limit(3m)
  screen = each((568, 320), (320, 568))
  tab = phone(screen)
  tab.visit("/?window=rose-12")
  tab.tap("Trial")
  for (number, glass) in rose_steps { put(tab, number, glass) }
  check_message(tab, "Step 3 is forced", screen, marks: [pane(24)])
  expect tab.texts(css(".message button")) == ["Keep it", "Drop it", "Rule it out"]
  tab.tap("Rule it out")
  tab.tap("Together")
  tab.press("ctrl+z")
  check_message(tab, "Step 3 is forced", screen, marks: [pane(24)])
  tab.reload()
  check_message(tab, "Step 3 is forced", screen, marks: [pane(24)])
  resize(tab, (screen.1, screen.0))
  check_message(tab, "Step 3 is forced", (screen.1, screen.0), marks: [pane(24)])
}

// Two guesses, two stuck panes and a refusal make the most that a trial has to say.
test "on any screen, a trial's message and buttons come wholly into sight, with a dead end's first pane" {
  set_time_limit(10m)
  tab = phone()
  tab.set_frame_rate(4)
  for screen in screens {
    resize(tab, screen)
    tab.scroll_by(css(".bench"), 0.0, to_top)
    put(tab, 0, "Gold")
    tab.fire_event("Trial", "click")
    check_message(tab, "No trial can open", screen, marks: [pane(8)])

    put(tab, 0, "Gold")
    tab.scroll_by(css(".bench"), 0.0, to_bottom)
    tab.fire_event("Trial", "click")
    check_message(tab, "A trial is open", screen)

    for (number, glass) in [(2, "Ruby"), (4, "Pearl"), (12, "Gold")] { put(tab, number, glass) }
    tab.scroll_by(css(".bench"), 0.0, to_bottom)
    put(tab, 8, "Gold")
    check_message(tab, "Step 4 is forced", screen, marks: [pane(0)])

    tab.scroll_by(css(".bench"), 0.0, to_top)
    put(tab, 4, "Ruby")
    check_message(tab, "Ruby doesn't fit", screen, marks: [pane(0)])
    tab.fire_event("Drop it", "click")
  }
}

test "Trial shares a row with Notes and Hint, and from 360 pixels up a phone needs no second row" {
  set_time_limit(3m)
  tab = phone()
  for screen in screens + [(360, 640)] {
    tab.resize(screen.0, screen.1)
    middle = tab.bounding_box("Trial").y + tab.bounding_box("Trial").height / 2.0
    is_one_row = 360 <= screen.0 <= 480
    for button in ["Notes", "Hint", if is_one_row { "Start over" } else { "Back" }] {
      box = tab.bounding_box(button)
      expect box.y < middle < box.y + box.height
    }
  }
}

fn scroll_away_from(tab: BrowserTab, number: Int, screen: Screen) {
  tab.scroll_by(css(".stage"), 0.0, if number < 8 { to_bottom } else { to_top })
  wait(1s)
  expect not is_in_sight(tab, pane(number), screen)
}

test "on the smallest screens, each press of a hint brings its pane back, as tabbing to its button does" {
  set_time_limit(3m)
  screen = each((320, 568), (568, 320))
  (tab, button) = (phone(screen), css(".message button"))
  put(tab, 0, "Cobalt")
  tab.press("s")
  wait(1s)
  for (number, goes_on) in [(0, true), (0, false), (8, true), (8, true), (8, false)] {
    scroll_away_from(tab, number, screen)
    tab.fire_event("Hint", "click")
    wait(1s)
    expect is_in_sight(tab, pane(number), screen)
    if not goes_on { continue }

    tab.focus("Undo")
    scroll_away_from(tab, number, screen)
    tab_forward_to(tab, button)
    wait(1s)
    expect is_in_sight(tab, pane(number), screen)
    expect is_on_screen(tab, css(".message"), screen)
  }
}

test "a hint that's partly off the screen stays still under the pointer that presses its button" {
  (tab, id) = (open_tab("/"), WindowId { frame: :rose, number: 10 })
  tab.resize(568, 320)
  resume(tab, id, Work.of(wordiest_board(id)))
  for _ in 0..2 { tab.press("h") }
  wait(1s)
  tab.scroll_by(css(".bench"), 0.0, -20.0)
  wait(1s)
  button = css(".message button")
  tab.point_at(button, 10.0, 3.0)
  expect not is_on_screen(tab, css(".message"), (568, 320))
  before = tab.bounding_box(css(".message"))
  tab.pointer_down()
  wait(1s)
  expect tab.is_focused(button) and tab.bounding_box(css(".message")) == before
  tab.pointer_up()
  expect message(tab).ends_with("panes colored.")
}

test "on any screen, what Rule it out says comes wholly into sight, with its pane" {
  set_time_limit(10m)
  tab = phone()
  tab.set_frame_rate(4)
  put(tab, 2, "Cobalt")
  tab.fire_event("Trial", "click")
  for screen in screens {
    resize(tab, screen)
    for (number, glass, distance) in [(0, "Gold", to_bottom), (9, "Gold", to_top)] {
      put(tab, number, glass)
      tab.scroll_by(css(".stage"), 0.0, distance)
      tab.fire_event("Rule it out", "click")
      check_message(tab, "{glass} is ruled out", screen, marks: [outline, pane(number)])
      for _ in 0..2 { tab.press("ctrl+z") }
    }
  }
}

test "once a hint has colored its pane, sliding the sheets doesn't scroll back to it" {
  set_time_limit(2m)
  screen = (320, 568)
  tab = phone(screen)
  for _ in 0..3 { tab.fire_event("Hint", "click") }
  wait(1s)
  expect is_in_sight(tab, pane(8), screen)
  tab.fire_event("Apart", "click")
  wait(2s)
  expect not is_clear_of_controls(tab, pane(8))
}
