import json
import test_tabs { css, open_tab }
import ../catalog { WindowId }
import ../design { Design }
import ../logic/board { Board }
import ../logic/hint { hint_for }
import ../playing { color, message, pane, solve, symbols_in }
import ../progress { Progress, Work }
import ./shapes { points_in, shape }

with test_tabs

test "a hint points at a pane, then explains, and then colors it" {
  tab = open_tab("/")
  tab.click("Hint")
  expect message(tab) == "The outlined pane on the back sheet can be worked out now."
  expect tab.attribute(css(".active .hinted"), "d") == tab.attribute(pane(8), "d")
  tab.click("Explain")
  expect tab.texts(css(".message li"))
    == ["Not ruby: patch B is gold + pearl.", "Not cobalt or pearl: patch A is ruby + gold."]
  tab.click("Make it gold")
  expect symbols_in(tab, 8) == ["star"] and tab.count(css(".hinted")) == 0
}

test "a hint builds on what the player has done" {
  tab = open_tab("/")
  color(tab, 8, "Gold")
  tab.click("Hint")
  tab.click("Hint")
  expect tab.texts(css(".message li")) == [
    "Not gold: patch A gets its gold from the other sheet.",
    "Not cobalt or pearl: patch A is ruby + gold.",
  ]
}

test "a hint finds a wrong glass that no rule has shown up yet" {
  tab = open_tab("/")
  solve(tab, 2)
  color(tab, 12, "Ruby")
  tab.click("Hint")
  expect message(tab) == "The outlined pane on the back sheet has the wrong glass."
  tab.click("Take it out")
  expect symbols_in(tab, 12) == [] and message(tab) == "2 of 15 panes colored."
}

test "a hint goes away when the window changes under it" {
  tab = open_tab("/")
  tab.click("Hint")
  expect tab.count(css(".hinted")) == 1
  color(tab, 2, "Cobalt")
  expect tab.count(css(".hinted")) == 0
}

test "a hint colors a pane even while Notes is on" {
  tab = open_tab("/")
  tab.click("Notes")
  for _ in 0..3 { tab.click("Hint") }
  expect tab.name_of(pane(8)) == "Back pane 1, gold"
}

test "hints alone finish a rose, and each pane that they number is tagged" {
  set_time_limit(3m)
  tab = open_tab("/?window=rose-10")
  var tags_seen = 0
  while tab.is_enabled("Hint") {
    tab.click("Hint")
    tags = tab.texts(css(".tag"))
    expect tags.all(tag => message(tab).contains(tag))
    expect message(tab).contains("#") == not tags.is_empty()
    tags_seen += tags.size
  }

  expect tags_seen > 0 and tab.count(css(".sunlight")) == 1
}

// Follows the hints until one has a dead end with two forced moves, and returns its three panes.
fn play_up_to_a_long_dead_end(edit board: Board) -> List<Size>? {
  while hint_for(board) is some(:step(step)) {
    for (_, reason) in step.objections {
      if reason is :dead_end([first, second], stuck) { return [first.pane, second.pane, stuck] }
    }

    board.place(step.move)
  }

  none
}

test "the numbers in a dead end's sentence are drawn on its panes, in the order they're forced" {
  set_time_limit(2m)
  id = WindowId { frame: :rose, number: 10 }
  var board = Board(Design(id).puzzle), progress = Progress {}
  panes = play_up_to_a_long_dead_end(edit board) else panic("this window has such a dead end")
  progress.windows[id.slug()] = Work.of(board)
  tab = open_tab("/?window={id.slug()}")
  tab.store(:local, "two-layers-of-glass", json.encode(progress))
  tab.click("Hint")
  tab.click("Explain")

  sentence = tab.texts(css(".message li", showing: ", then "))[0]
  tags = sentence.replace(".", "").words().list().filter(word => word.starts_with("#"))
  expect tags.size == 3
  for i, tag in tags {
    spot = points_in(tab, css(".tag[data-pane='{panes[i]}']", text: tag), "transform")[0]
    expect shape(tab, pane(panes[i])).depth_of(spot) > 17.0
  }
}
