import json
import test_tabs { BrowserTab, TabStorageArea, css, open_blank_tab, open_tab, role, wait }
import ./design { Design }
import ./playing {
  are_apart, color, held, is_in_trial, is_lit, message, outlined, pane, rose_steps, solve,
  step_numbers, symbols_in,
}
import ./storing { save_key, store_work }

with test_tabs

test "glass and notes are still there after a reload" {
  tab = open_tab("/")
  color(tab, 8, "Gold")
  tab.click("Notes")
  color(tab, 3, "Cobalt")
  tab.reload()
  expect tab.name_of(pane(8)) == "Back pane 1, gold"
  expect tab.name_of(pane(3)) == "Front pane 4, maybe cobalt"
}

test "a finished window is still lit after a reload" {
  tab = open_tab("/")
  solve(tab)
  tab.reload()
  expect is_lit(tab)
}

test "the address chooses the window, and a bad one gives the first" {
  expect open_tab("/?window=rose-7").is_visible("Rose 7")
  expect open_tab("/?window=rose-99").is_visible("Chapel 1")
}

test "the page comes back to the window that was played last" {
  open_tab("/?window=lancet-2").click(pane(0))
  tab = open_tab("/")
  expect tab.is_visible("Lancet 2") and symbols_in(tab, 0) == ["heart"]
}

test "erasing nothing, or trying a glass beside its match, still counts as playing a window" {
  tab = open_tab("/")
  color(tab, 0, "Ruby")
  open_tab("/?window=lancet-2").click(pane(0))
  color(tab, 2, each("Erase", "Ruby"))
  expect held(tab) == ["Front pane 1, ruby"] and open_tab("/").is_visible("Chapel 1")
}

test "two tabs on one window share their work, and neither can undo the other's" {
  (one, other) = (open_tab("/"), open_tab("/"))
  color(one, 0, "Ruby")
  color(other, 1, "Pearl")
  expect message(one) == "2 of 15 panes colored." and message(other) == "2 of 15 panes colored."
  expect one.is_disabled("Undo")
}

test "a window that another tab finishes closes its sheets here too, and lets the sun through" {
  (one, other) = (open_tab("/"), open_tab("/"))
  one.click("Apart")
  expect are_apart(one)
  solve(other)
  expect message(one).starts_with("The sun comes through.") and not are_apart(one)
}

test "a tab on another window disturbs nothing" {
  (one, other) = (open_tab("/"), open_tab("/?window=chapel-2"))
  color(one, 0, "Ruby")
  color(other, 1, "Pearl")
  expect message(one) == "1 of 15 panes colored." and one.is_enabled("Undo")
  one.reload()
  expect one.is_visible("Chapel 1") and symbols_in(one, 0) == ["heart"]
}

test "saved work that breaks the rules is put right" {
  tab = open_tab("/")
  tab.store(
    :unsent,
    save_key,
    `{"windows":{"chapel-1":{"placed":["ruby",null,"ruby"],"is_finished":true}}}`,
  )
  tab.reload()
  expect message(tab) == "1 of 15 panes colored." and not is_lit(tab)
  tab.store(:unsent, save_key, "not JSON")
  tab.reload()
  expect tab.count(css(".label .roundel")) == 0
}

test "the game goes on when nothing can be saved" {
  tab = open_tab("/")
  tab.set_storage_full(true)
  solve(tab, 3)
  expect message(tab) == "3 of 15 panes colored."
}

fn first_board(work: Str) -> Board {
  saved = json.try_decode<Progress>(`{"windows":{"chapel-1":` + work + "}}") else panic("it's JSON")
  saved.work_on(catalog.first).replayed(Design(catalog.first).puzzle)
}

test "a save from before there were trials opens with none" {
  board = first_board(`{"placed":["ruby"],"notes":[[],["cobalt"]],"is_finished":false}`)
  expect board.placed[0] == :ruby and board.notes[1] == [:cobalt] and board.trial is none
}

test "a saved note of a neighbor's glass comes back, whichever pane is first" {
  board = first_board(`{"placed":[null,null,"ruby"],"notes":[["ruby"],[],[],["ruby","gold"]]}`)
  expect board.placed[2] == :ruby and board.notes[..4] == [[:ruby], [], [], [:ruby, :gold]]
}

test "a trial is saved with its steps in order, even if it has none" {
  var board = first_board(`{"placed":["ruby"]}`)
  steps = [Move { pane: 8, glass: :gold }, Move { pane: 1, glass: :pearl }]
  board.resume_trial(steps[..each(0..=2)])
  expect board.trial is not none
  var progress = Progress {}
  progress.windows["chapel-1"] = Work.of(board)
  read_back = json.decode<Progress>(json.encode(progress))
  expect read_back.work_on(catalog.first).replayed(board.puzzle) == board
}

test "a saved trial that couldn't have been played is dropped, and the firm glass stays" {
  steps = each(
    `{"pane":99,"glass":"gold"}`,
    `{"pane":0,"glass":"gold"}`,
    `{"pane":2,"glass":"ruby"}`,
    `{"pane":1,"glass":"cobalt"}`,
    `{"pane":8,"glass":"gold"},{"pane":8,"glass":"gold"}`,
    `{"pane":1,"glass":"gold"},{"pane":4,"glass":"ruby"}`,
  )

  expect first_board(`{"placed":["ruby"],"trial":[` + steps + "]}")
    == first_board(`{"placed":["ruby"]}`)
}

fn visit_window(tab: BrowserTab, from: Str, frame: Str, to: Str) {
  tab.click(from)
  tab.click(role(:tab, frame))
  tab.click(to)
}

test "an open trial is there in another tab, after a reload and after another window" {
  set_time_limit(2m)
  (one, other) = (open_tab("/?window=rose-12"), open_tab("/?window=rose-12"))
  other.click("Notes")
  one.click("Trial")
  for (number, glass) in rose_steps[..2] { color(one, number, glass) }
  steps: List<Text> = ["Back pane 1, ruby, step 2, forced", "Back pane 6, pearl, step 1"]
  expect held(other) == steps and step_numbers(other) == ["2", "1"]
  expect other.attribute("Notes", "aria-pressed") == "false"

  one.reload()
  expect held(one) == steps and are_apart(one)
  visit_window(one, "Rose 12", "Chapel", "Chapel 1")
  expect not is_in_trial(one)
  visit_window(one, "Chapel 1", "Rose", "Rose 12")
  expect held(one) == steps and step_numbers(one) == ["2", "1"]

  color(other, 20, "Gold")
  expect outlined(one) == [24] and outlined(other) == [24]
  one.click("Drop it")
  for tab in [one, other] { expect not is_in_trial(tab) and held(tab) == [] }
}

test "the gallery shows a trial's glass only once it's kept" {
  set_time_limit(2m)
  tab = open_tab("/?window=rose-12")
  tab.click("Trial")
  for (number, glass) in rose_steps[..2] { color(tab, number, glass) }
  for is_kept in [false, true] {
    if is_kept { tab.click("Keep it") }
    tab.click("Rose 12")
    wait(1s)
    expect tab.count(css("[aria-current] .lead")) == 1
    expect (tab.count(css("[aria-current] :is(.tint, .blend)")) > 0) == is_kept
    tab.click("Close")
  }
}

// A phone freezes a tab that's in the background.
test "a trial in a tab that has missed another's move doesn't take that firm glass away" {
  target = each("Trial", "Keep it", "Drop it", "Rule it out", "Undo", "Redo", pane(8))
  tab = open_tab("/")
  if target != "Trial" {
    tab.click("Trial")
    color(tab, if target == "Rule it out" { 0 } else { 8 }, "Gold")
  }

  if target == "Redo" { tab.click("Undo") }
  store_work(tab, "chapel-1", Work { placed: [:ruby, :pearl] }, is_heard: false)
  tab.click(target)
  expect message(tab) == "2 of 15 panes colored."
  tab.reload()
  expect held(tab) == ["Front pane 1, ruby", "Front pane 2, pearl"]
}

test "a trial goes on when nothing can be saved" {
  tab = open_tab("/")
  solve(tab, 1)
  tab.set_storage_full(true)
  tab.click("Trial")
  for (number, glass) in [(8, "Gold"), (1, "Pearl")] { color(tab, number, glass) }
  tab.click("Undo")
  tab.click("Keep it")
  expect held(tab) == ["Front pane 1, ruby", "Back pane 1, gold"]
}

// An earlier version of the page wrote this.
const old_text = `{"latest":"chapel-1","windows":{"chapel-1":{"placed":["ruby",null,null,null,null,null,null,null,null,null,null,null,null,null,null],"notes":[[],["pearl"],[],[],[],[],[],[],[],[],[],[],[],[],[]],"is_finished":false,"trial":[{"pane":8,"glass":"gold"}]}}}`

const old_work: List<Text> = [
  "Front pane 1, ruby",
  "Front pane 2, maybe pearl",
  "Back pane 1, gold, step 1",
]

fn with_old_save(text: Str, is_full: Bool = false) -> BrowserTab {
  tab = open_blank_tab()
  tab.store(:local, save_key, text)
  tab.set_storage_full(is_full)
  tab.visit("/")
  tab
}

test "an earlier version's work opens, and is kept beside new work" {
  is_full = each(false, true)
  tab = with_old_save(old_text, is_full)
  expect held(tab) == old_work and are_apart(tab)
  tab.set_storage_full(false)
  visit_window(tab, "Chapel 1", "Chapel", "Chapel 2")
  color(tab, 0, "Gold")
  tab.reload()
  expect held(tab) == ["Front pane 1, gold"]
  visit_window(tab, "Chapel 2", "Chapel", "Chapel 1")
  expect held(tab) == old_work
}

test "the page comes back to the window that an earlier version played last" {
  expect with_old_save(`{"latest":"lancet-2"}`).is_visible("Lancet 2")
}

test "an earlier version's work doesn't come back once it's cleared, or the save is unreadable" {
  tab = with_old_save(old_text)
  if each(true, false) {
    for button in ["Drop it", "Start over", "Clear the window"] { tab.click(button) }
  } else {
    tab.store(:unsent, save_key, "not JSON")
  }

  tab.reload()
  expect held(tab) == []
}

test "a tab of an earlier version adds its moves, but not over work that it can't see" {
  tab = with_old_save(`{"windows":{"chapel-1":{"placed":["ruby"]}}}`)
  tab.store(:local, save_key, `{"windows":{"chapel-1":{"placed":["ruby","pearl"]}}}`)
  expect held(tab) == ["Front pane 1, ruby", "Front pane 2, pearl"]
  color(tab, 2, "Cobalt")
  tab.store(:local, save_key, `{"windows":{"chapel-1":{},"chapel-2":{"placed":["gold"]}}}`)
  tab.reload()
  expect message(tab) == "3 of 15 panes colored."
  visit_window(tab, "Chapel 1", "Chapel", "Chapel 2")
  expect held(tab) == ["Front pane 1, gold"]
}

test "a press in a tab that has missed another's move only brings it up to date" {
  tab = open_tab("/")
  store_work(tab, "chapel-1", Work { placed: [:ruby, :pearl] }, is_heard: false)
  color(tab, 2, "Cobalt")
  for _ in 0..2 {
    expect held(tab) == ["Front pane 1, ruby", "Front pane 2, pearl"]
    expect message(tab) == "2 of 15 panes colored."
    tab.reload()
  }

  color(tab, 2, "Cobalt")
  expect message(tab) == "3 of 15 panes colored."
}

test "Next shows a window's newest work, and keeps it" {
  tab = open_tab("/")
  solve(tab)
  store_work(tab, "chapel-2", Work { placed: [:gold] }, is_heard: false)
  tab.click("Next: Chapel 2")
  expect held(tab) == ["Front pane 1, gold"]
  tab.reload()
  expect held(tab) == ["Front pane 1, gold"]
}

test "a move that was missed in another window costs no press, and isn't lost" {
  tab = open_tab("/")
  store_work(tab, "chapel-2", Work { placed: [:gold] }, is_heard: false)
  color(tab, 0, "Ruby")
  expect held(tab) == ["Front pane 1, ruby"]
  tab.reload()
  expect held(tab) == ["Front pane 1, ruby"]
  tab.visit("/?window=chapel-2")
  expect held(tab) == ["Front pane 1, gold"]
}

// Each ends with a press that changes the window, or would if the window were as it's been saved.
const presses: List<List<Text>> = [
  ["3", "enter"], ["enter", "enter"], ["enter", "e", "enter"], ["enter", "delete"], ["delete"],
  ["n", "enter"], ["n", "enter", "delete"], ["enter", "n", "enter"], ["n", "enter", "s", "delete"],
  ["h", "h", "h"], ["3", "enter", "h", "h"], ["enter", "ctrl+z"],
  ["enter", "ctrl+z", "ctrl+shift+z"], ["t"], ["3", "enter", "t"], ["t", "enter"],
  ["t", "enter", "delete"],
]

test "whatever a press would have changed, it only shows the move that was missed" {
  set_time_limit(2m)
  (keys, tab) = (each(presses), open_tab("/"))
  tab.focus(pane(0))
  for key in keys[..keys.size - 1] { tab.press(key) }
  store_work(tab, "chapel-1", Work { placed: [none, :pearl, :cobalt] }, is_heard: false)
  saved_text = tab.stored(:unsent, save_key)
  tab.press(keys[keys.size - 1])
  expect held(tab) == ["Front pane 2, pearl", "Front pane 3, cobalt"]
  expect tab.stored(:unsent, save_key) == saved_text and tab.is_disabled("Undo")
  if tab.attribute("Notes", "aria-pressed") == "true" { tab.click("Notes") }
  expect message(tab) == "2 of 15 panes colored."
}

test "the gallery opens a window with its newest work, even the one that's open" {
  (slug, title) = each(("chapel-1", css(".miniatures [aria-current]")), ("chapel-2", "Chapel 2"))
  tab = open_tab("/")
  tab.click("Chapel 1")
  store_work(tab, slug, Work { placed: [:gold] }, is_heard: false)
  tab.click(title)
  expect held(tab) == ["Front pane 1, gold"]
  tab.reload()
  expect held(tab) == ["Front pane 1, gold"]
}

test "a new hint goes by a move that was missed, even an earlier version's" {
  tab = open_tab("/")
  area: TabStorageArea = each(:unsent, :local)
  tab.store(area, save_key, `{"windows":{"chapel-1":{"placed":["cobalt"]}}}`, is_heard: false)
  tab.click("Hint")
  expect message(tab) == "The outlined pane on the front sheet has the wrong glass."
}
