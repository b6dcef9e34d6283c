// Where things are laid out, on screens of every size. What the page scrolls to is in
// scrolling.tests.
import test_tabs { BoundingBox, BrowserTab, css, wait }
import ../catalog { WindowId }
import ../design { Design }
import ../playing { solve, symbols_in }
import ../progress { Work }
import ../storing { resume }
import ./screens { is_clear_of_controls, is_in_sight, is_on_screen, phone, resize, screens }

with test_tabs

fn is_across(inner: BoundingBox, outer: BoundingBox) -> Bool {
  inner.x >= outer.x and inner.x + inner.width <= outer.x + outer.width
}

// A rose is the widest window, and throws the widest light.
fn finished_rose() -> BrowserTab {
  (tab, id) = (phone(), WindowId { frame: :rose, number: 12 })
  tab.set_frame_rate(4)
  resume(tab, id, Work { placed: Design(id).puzzle.solution.map(glass => some(glass)) })
  wait(4s)
  tab
}

// The sheets.

test "the sheets part without overlapping, and stay on the stage, at every size" {
  set_time_limit(2m)
  screen = each((320, 640), (390, 800), (844, 390), (820, 1180), (1440, 900))
  tab = phone(screen)
  tab.visit("/?window=rose-1")
  tab.click("Apart")
  wait(1s)
  (stage, rims) = (tab.bounding_box(css(".stage")), tab.bounding_boxes(css(".rim")))
  expect not rims[0].overlaps(rims[1]) and not tab.overflows_horizontally(css("html"))
  for rim in rims {
    expect rim.x >= stage.x and rim.x + rim.width <= stage.x + stage.width
    expect rim.y >= stage.y and rim.y + rim.height <= stage.y + stage.height
  }
}

test "on any screen, each sheet's name is on the stage, and clear of the slider" {
  set_time_limit(5m)
  is_finished = each(false, true)
  tab = if is_finished { finished_rose() } else { phone() }
  tab.tap("Apart")
  for screen in screens + [(800, 481), (900, 600), (1073, 577), (1920, 481)] {
    resize(tab, screen)
    (stage, rail) = (tab.bounding_box(css(".stage")), tab.bounding_box(css(".rail")))
    names = tab.bounding_boxes(css(".caption"))
    expect names.size == 2
    for name in names {
      expect is_across(name, stage) and name.y >= stage.y and not name.overlaps(rail)
    }
  }
}

test "a tap lands on the sheet that's on top" {
  tab = phone()
  for side in ["Front", "Back"] {
    tab.tap(side)
    box = tab.bounding_box(css(".window"))
    tab.finger_down(css(".stage"), box.x + 0.3 * box.width, 0.85 * box.height)
    tab.finger_up()
  }

  expect symbols_in(tab, 5) == ["heart"] and symbols_in(tab, 13) == ["heart"]
}

// The badges.

test "a tap on each badge reaches that patch's two panes" {
  set_time_limit(2m)
  tab = phone()
  for i, (front, back) in [(0, 8), (1, 8), (3, 9), (5, 13), (6, 14)] {
    for side in ["Front", "Back"] {
      tab.tap(side)
      badge = tab.bounding_box(css(".front .clues > :nth-child({i + 1}) .disc"))
      tab.finger_down(css(".game"), badge.x + badge.width / 2.0, badge.y + badge.height / 2.0)
      tab.finger_up()
    }

    expect symbols_in(tab, front) == ["heart"] and symbols_in(tab, back) == ["heart"]
    tab.tap("Start over")
    tab.tap("Clear the window")
  }
}

test "a phone on its side draws the patches nearly as large as it does upright" {
  badge = css(".front .clues > :first-child .disc")
  upright = phone((375, 667)).bounding_box(badge).width
  expect phone((667, 375)).bounding_box(badge).width > 0.8 * upright
}

// The design measures a patch in the drawing's own units, which say nothing about its size here.
test "on any screen, the badges are large enough to read, and the slider covers no glass" {
  set_time_limit(3m)
  tab = phone()
  tab.visit("/?window=rose-1")
  tab.tap(each("Together", "Apart"))
  for width in [320, 390, 568, 667, 740, 799, 800, 1024, 1920] {
    for height in [320, 375, 568, 700, 1080] {
      if max(width, height) < 568 { continue }
      tab.resize(width, height)
      wait(2s)
      (stage, rail) = (tab.bounding_box(css(".stage")), tab.bounding_box(css(".rail")))
      expect tab.bounding_boxes(css(".glazing .disc")).all(badge => badge.width >= 16.0)
      expect is_across(rail, stage) and not tab.overflows_horizontally(css("html"))
      for glass in tab.bounding_boxes(css(".own .grain")) {
        expect is_across(glass, stage) and not glass.overlaps(rail)
      }
    }
  }
}

test "on any screen, a finished window that's slid apart has badges large enough to read" {
  set_time_limit(5m)
  tab = finished_rose()
  tab.tap("Apart")
  for screen in screens {
    resize(tab, screen)
    expect tab.bounding_boxes(css(".glazing .disc")).all(badge => badge.width >= 16.0)
  }
}

// A finished window.

test "on a phone, the finished window and its light are both in sight" {
  set_time_limit(2m)
  screen = each((390, 800), (320, 568))
  tab = phone(screen)
  tab.click("Apart")
  solve(tab)
  wait(4s)
  expect is_in_sight(tab, css(".front .rim"), screen)
  expect is_clear_of_controls(tab, css(".sunlight g"))
  expect is_on_screen(tab, "Next: Chapel 2", screen)
}

test "on any screen, no control covers a finished window or its light" {
  set_time_limit(5m)
  tab = finished_rose()
  for screen in screens {
    resize(tab, screen)
    for target in [css(".front .rim"), css(".sunlight g")] {
      expect is_clear_of_controls(tab, target)
      expect not tab.bounding_box(target).overlaps(tab.bounding_box(css(".rail")))

      // Where the window is drawn larger, its light may run off the side.
      if screen.0 <= screen.1 <= 667 { expect is_on_screen(tab, target, screen) }
    }
  }
}

// The controls.

test "Trial shares a row with Notes and Hint, and from 360 pixels up a phone needs no second row" {
  set_time_limit(3m)
  tab = phone()
  for screen in screens + [(360, 640)] {
    tab.resize(screen.0, screen.1)
    middle = tab.bounding_box("Trial").y + tab.bounding_box("Trial").height / 2.0
    is_one_row = 360 <= screen.0 <= 480
    for button in ["Notes", "Hint", if is_one_row { "Start over" } else { "Back" }] {
      box = tab.bounding_box(button)
      expect box.y < middle < box.y + box.height
    }
  }
}

test "on any screen, the question fits, and a double tap on Start over can't answer yes" {
  set_time_limit(5m)
  tab = phone()
  tab.set_frame_rate(4)
  solve(tab, 1)
  for screen in screens {
    resize(tab, screen)
    tab.tap("Start over")
    wait(1s)
    expect is_on_screen(tab, css("dialog, dialog button"), screen)
    asker = tab.bounding_box(css(".corrections [aria-haspopup]"))
    expect not asker.overlaps(tab.bounding_box("Clear the window"))
    tab.tap("Keep my work")
  }
}
