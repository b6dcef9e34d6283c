// Two tabs play the first window at random, beside a plain model of what the README promises.
import random { Rng }
import test_tabs { BrowserTab, css, open_tab }
import ./playing {
  are_apart, color, first_solution, is_in_trial, is_lit, is_pointed_out, message, outlined, pane,
  symbols_in,
}
import ./progress { Work }
import ./storing { store_work }
import ./words

with test_tabs

// Only a few panes are played, so that plays often meet. Panes 8 and 9 are on the back sheet.
table Spot | pane: Size {
  left     | 0
  middle   | 2
  behind   | 8
  below    | 9
}

const neighbors: List<List<Size>> = [
  [2, 3],
  [2, 4],
  [0, 1, 3, 4],
  [0, 2, 4, 5, 7],
  [1, 2, 3, 6, 7],
  [3, 7],
  [4, 7],
  [3, 4, 5, 6],
  [9, 10, 11],
  [8, 10, 11, 12],
  [8, 9, 12, 13],
  [8, 9, 12, 14],
  [9, 10, 11, 13, 14],
  [10, 12],
  [11, 12],
]

// Each patch's two panes, and its two glasses.
const patches: List<(Size, Size, Glass, Glass)> = [
  (0, 8, :ruby, :gold),
  (1, 8, :gold, :pearl),
  (3, 9, :gold, :cobalt),
  (5, 13, :cobalt, :pearl),
  (6, 14, :ruby, :cobalt),
]

type Play =
  | put(Spot, Glass)
  | note(Spot, Glass)
  | rub_out(Spot)
  | hint(Presses)
  | undo
  | redo
  | start_over
  | think_again
  | slide_apart
  | slide_together
  | delete(Spot)
  | reload
  | change_tabs
  | open_trial
  | keep_it
  | drop_it
  | rule_it_out

type Presses = Int where 1 <= it <= 3

// A cell's glass is firm unless it has a step's number.
data Cell {
  glass: Glass? = none,
  notes: List<Glass> = [],
  step: Int? = none,
  is_guess: Bool = false,
}

// The cells, and whether a trial is open.
type State = (List<Cell>, Bool)

data Trail { past: List<State> = [], future: List<State> = [] }

// The tabs share the window, and each has its own trail for Undo.
data Model {
  cells: List<Cell>,
  is_in_trial: Bool = false,
  trail: Trail = Trail {},
  other_trail: Trail = Trail {},
}

fn right_glass(number: Size) -> Glass? { Glass.from_name(first_solution[number].lower_ascii()) }

fn Model.is_solved(self) -> Bool {
  @cells.map(cell => cell.glass) == List.filled_by(15, number => right_glass(number))
}

fn Model.change_to(edit self, cells: [Cell], is_in_trial: Bool = false) {
  if cells == @cells and is_in_trial == @is_in_trial { return }
  @trail = Trail { past: @trail.past + [(@cells, @is_in_trial)] }
  @other_trail = Trail {}
  @cells = cells
  @is_in_trial = is_in_trial
}

fn has_a_cross(cells: [Cell]) -> Bool {
  patches.any(((front, back, one, other)) => {
    not [(one, other), (other, one)].any(
      ((a, b)) => (cells[front].glass else a) == a and (cells[back].glass else b) == b
    )
  })
}

fn fitting(cells: [Cell], number: Size) -> List<Glass> {
  Glass.all.filter(glass => {
    var tried: List<Cell> = copy cells
    tried[number].glass = glass
    not has_a_cross(tried) and neighbors[number].all(other => cells[other].glass != glass)
  })
}

fn stuck(cells: [Cell]) -> List<Int> {
  List
    .filled_by(15, it => it)
    .filter(it => cells[it].glass is none and fitting(cells, it).is_empty())
}

fn without_steps_from(cells: [Cell], first: Int) -> List<Cell> {
  cells.map(cell => if (cell.step else 0) >= first { Cell { notes: cell.notes } } else { cell })
}

// Takes the glass that's in this pane out of its neighbors' notes.
fn clear_notes_around(edit cells: List<Cell>, number: Size) {
  glass = cells[number].glass else return
  for other in neighbors[number] { cells[other].notes.retain(it => it != glass) }
}

fn made_firm(cells: [Cell]) -> List<Cell> {
  var firm = cells.map(cell => Cell { glass: cell.glass, notes: cell.notes })
  for number, cell in cells {
    if cell.step is not none { clear_notes_around(edit firm, number) }
  }

  firm
}

fn Model.is_at_dead_end(self) -> Bool { @is_in_trial and not stuck(@cells).is_empty() }

fn Model.can_rule_out(self) -> Bool { @is_at_dead_end() and not @cells.any(cell => cell.is_guess) }

fn Model.open_trial(edit self) {
  if @is_solved() or has_a_cross(@cells) or not stuck(@cells).is_empty() { return }
  @change_to(copy @cells, is_in_trial: true)
}

fn Model.take_step(edit self, number: Size, glass: Glass) {
  cell = copy @cells[number]
  if cell.step is none and (cell.glass is not none or @is_at_dead_end()) { return }
  step = cell.step else (@cells.count(it => it.step is not none) + 1)
  var cells = without_steps_from(@cells, step)
  if cell.glass != glass {
    choices = fitting(cells, number)
    if not choices.has(glass) { return }
    cells[number] = Cell { glass, notes: cell.notes, step, is_guess: step > 1 and choices.size > 1 }
  }

  is_full = cells.all(it => it.glass is not none)
  @change_to(if is_full { made_firm(cells) } else { cells }, is_in_trial: not is_full)
}

fn Model.rule_out(edit self) {
  if not @can_rule_out() { return }
  number = @cells.find_where(cell => cell.step == 1) else panic("a dead end has a first step")
  var cells = without_steps_from(@cells, 1)
  if cells[number].notes.is_empty() { cells[number].notes = fitting(cells, number) }
  cells[number].notes.retain(glass => glass != @cells[number].glass)
  @change_to(cells)
}

fn Model.set(edit self, number: Size, cell: Cell) {
  if @is_solved() { return }
  var cells = copy @cells
  cells[number] = cell
  if cell.glass != @cells[number].glass { clear_notes_around(edit cells, number) }
  @change_to(cells)
}

fn Model.put(edit self, spot: Spot, glass: Glass) {
  if @is_in_trial {
    @take_step(spot.pane, glass)
    return
  }

  cell = copy @cells[spot.pane]
  if neighbors[spot.pane].any(other => @cells[other].glass == glass) { return }
  @set(spot.pane, Cell { ..cell, glass: if cell.glass == glass { none } else { glass } })
}

fn Model.note(edit self, spot: Spot, glass: Glass) {
  var cell = copy @cells[spot.pane]
  if cell.glass is not none { return }
  if cell.notes.has(glass) { cell.notes.retain(it => it != glass) } else { cell.notes.push(glass) }
  cell.notes.sort_by(it => Int(it))
  @set(spot.pane, cell)
}

fn Model.rub_out(edit self, spot: Spot, are_notes_drawn: Bool) {
  cell = copy @cells[spot.pane]
  if not @is_in_trial {
    if cell.glass is none and not are_notes_drawn { return }
    @set(spot.pane, if cell.glass is none { Cell {} } else { Cell { notes: cell.notes } })
  } else if cell.step is some(step) {
    @change_to(without_steps_from(@cells, step), is_in_trial: true)
  }
}

fn Model.undo(edit self) {
  earlier = @trail.past.pop() else return
  @trail.future.push((@cells, @is_in_trial))
  (@cells, @is_in_trial) = earlier
  @other_trail = Trail {}
}

fn Model.redo(edit self) {
  later = @trail.future.pop() else return
  @trail.past.push((@cells, @is_in_trial))
  (@cells, @is_in_trial) = later
  @other_trail = Trail {}
}

// The model doesn't say which pane a hint picks. It may take out a wrong glass, or put in a right
// one if none is wrong.
fn Model.follow_hint(edit self, tab: BrowserTab) {
  cells = copy @cells
  panes = List.filled_by(15, number => Size(number))
  changed = panes.filter(it => not shows(tab, it, cells[it]))

  // The neighbors of the hint's pane change too, if they lose a note.
  number = changed.first_where(it => cells[it].glass is not none or has_glass(tab, it)) else return
  wrong = panes.filter(it => cells[it].glass is not none and cells[it].glass != right_glass(it))
  expect if wrong.is_empty() { cells[number].glass is none } else { wrong.has(number) }
  @set(number, Cell {
    ..cells[number],
    glass: if wrong.is_empty() { right_glass(number) } else { none },
  })
}

fn has_glass(tab: BrowserTab, number: Size) -> Bool {
  Glass.all.any(glass => tab.name_of(pane(number)).ends_with(", {glass.name}"))
}

fn shows(tab: BrowserTab, number: Size, cell: Cell) -> Bool {
  maybe = cell.notes.map(glass => "{glass.name}").join(" or ")
  words: Text = if cell.glass is some(glass) {
    match cell.step {
      none => glass.name
      some(1) => "{glass.name}, step 1"
      some(step) => "{glass.name}, step {step}, {if cell.is_guess { "a guess" } else { "forced" }}"
    }
  } else if cell.notes.is_empty() {
    "empty"
  } else {
    "maybe {maybe}"
  }

  tab.name_of(pane(number)).ends_with(", {words}")
}

fn check_tab(tab: BrowserTab, model: Model, trail: Trail) {
  for number, cell in model.cells { expect shows(tab, number, cell) }
  are_notes_drawn = are_apart(tab)
  for spot in Spot.all {
    cell = model.cells[spot.pane]
    drawn: List<Glass> = if cell.glass is some(glass) {
      [glass]
    } else if are_notes_drawn {
      cell.notes
    } else {
      []
    }

    expect symbols_in(tab, spot.pane) == drawn.map(glass => "{glass.symbol.name}")
  }

  expect tab.is_disabled("Undo") == trail.past.is_empty()
  expect tab.is_disabled("Redo") == trail.future.is_empty()
  expect tab.is_disabled("Start over")
    == (model.is_in_trial or model.cells.all(cell => cell == Cell {}))
  expect is_in_trial(tab) == model.is_in_trial and tab.is_disabled("Notes") == model.is_in_trial
  if model.is_in_trial {
    expect outlined(tab) == stuck(model.cells) and tab.attribute("Notes", "aria-pressed") == "false"
    expect tab.is_disabled("Keep it") == model.is_at_dead_end()
    expect tab.is_visible("Rule it out") == model.can_rule_out()
  }

  expect is_lit(tab) == model.is_solved()
}

// This goes around the styles, which would stop a click on a finished window or a covered sheet.
fn use_tool(tab: BrowserTab, tool: Str, spot: Spot, is_noting: Bool = false) {
  if (tab.attribute("Notes", "aria-pressed") == "true") != is_noting { tab.click("Notes") }
  tab.click(words.capitalized(tool))
  tab.fire_event(pane(spot.pane), "click")
}

fn click_if_offered(tab: BrowserTab, button: Str) {
  if tab.is_visible(button) and tab.is_enabled(button) { tab.click(button) }
}

fn answer_start_over(tab: BrowserTab, answer: Str) {
  if tab.is_disabled("Start over") { return }
  tab.click("Start over")
  tab.click(answer)
}

fn check_ruling_out(tab: BrowserTab, edit model: Model) {
  number = model.cells.find_where(cell => cell.step == 1) else panic("a dead end has a first step")
  glass = model.cells[number].glass else panic("a step has a glass")
  tab.click("Rule it out")
  model.rule_out()
  var said = "{words.capitalized(glass.name)} is ruled out for the outlined pane."
  if model.cells.any(cell => cell.glass is not none) {
    said.add(" That holds only if the glass you've put in is right.")
  }

  expect message(tab) == said and is_pointed_out(tab, number)
  expect tab.name_of(pane(number))
    .lower_ascii()
    .starts_with(tab.texts(css(".message .sr-only"))[0].replace("(", "").replace(")", ","))
}

// Makes the play both in the tab and in the model.
fn make_play(tab: BrowserTab, play: Play, edit model: Model) {
  match play {
    :put(spot, glass) => {
      use_tool(tab, glass.name, spot)
      model.put(spot, glass)
    }
    :note(_, _) | :hint(_) | :start_over if model.is_in_trial => for key in ["n", "h"] {
      tab.press(key)
    }
    :note(spot, glass) => {
      use_tool(tab, glass.name, spot, is_noting: true)
      model.note(spot, glass)
    }
    :rub_out(spot) => {
      model.rub_out(spot, are_notes_drawn: not symbols_in(tab, spot.pane).is_empty())
      use_tool(tab, "erase", spot)
    }
    :delete(spot) => {
      model.rub_out(spot, are_notes_drawn: not symbols_in(tab, spot.pane).is_empty())
      tab.press_in(pane(spot.pane), "delete")
    }
    :hint(presses) => for _ in 0..presses {
      click_if_offered(tab, "Hint")
      model.follow_hint(tab)
    }
    :undo => {
      click_if_offered(tab, "Undo")
      model.undo()
    }
    :redo => {
      click_if_offered(tab, "Redo")
      model.redo()
    }
    :start_over => {
      answer_start_over(tab, "Clear the window")
      model.change_to(List.filled(15, Cell {}))
    }
    :think_again => answer_start_over(tab, "Keep my work")
    :slide_apart => tab.click("Apart")
    :slide_together => tab.click("Together")
    :reload => {
      tab.reload()
      model.trail = Trail {}
    }
    :change_tabs => (model.trail, model.other_trail) = (model.other_trail, model.trail)
    :open_trial => {
      tab.press("t")
      model.open_trial()
    }
    :keep_it => {
      click_if_offered(tab, "Keep it")
      if not model.is_at_dead_end() { model.change_to(made_firm(model.cells)) }
    }
    :drop_it => {
      click_if_offered(tab, "Drop it")
      model.change_to(without_steps_from(model.cells, 1))
    }
    :rule_it_out => if model.can_rule_out() { check_ruling_out(tab, edit model) }
  }
}

// A game that's nearly done lacks only pane 2.
fn check_game(plays: [Play], is_nearly_done: Bool) {
  placed = List.filled_by(15, it => if is_nearly_done and it != 2 { right_glass(it) } else { none })
  var model = Model { cells: placed.map(glass => Cell { glass }) }
  var tabs = [open_tab("/"), open_tab("/")]
  store_work(tabs[0], "chapel-1", Work { placed })
  for play in plays {
    was_solved = model.is_solved()
    make_play(tabs[0], play, edit model)

    // The light only shows with the sheets together, so finishing has to close them in each tab.
    if model.is_solved() and not was_solved {
      for tab in tabs { expect not are_apart(tab) }
    }

    if play == :change_tabs { tabs.reverse() }
    check_tab(tabs[0], model, model.trail)
    check_tab(tabs[1], model, model.other_trail)
  }
}

fn random_play(edit rng: Rng) -> Play {
  (spot, glass) = (Spot.all[rng.below(4)], Glass.all[rng.below(4)])
  match rng.below(21) {
    0..=4 => :put(spot, glass)
    5..=7 => :note(spot, glass)
    8 | 9 => :rub_out(spot)
    10 | 11 => :hint(rng.between(1, 3))
    12..=14 => :undo
    15 | 16 => :redo
    17 => :start_over
    18 => :think_again
    19 => :reload
    else => :change_tabs
  }
}

// Each play reads both pages back, so a few long games do more than many generated short ones.
test "two tabs agree with the model, whatever is played" {
  set_time_limit(5m)
  seed = each(0..6)
  var rng = random.new(seed), plays = List<Play>()
  for _ in 0..40 { plays.push(random_play(edit rng)) }
  check_game(plays, seed % 2 == 1)
}

// Most of these plays are glasses that fit their pane in an empty window, so that trials get going.
fn random_play_with_trials(edit rng: Rng) -> Play {
  spot = Spot.all[rng.below(4)]
  glasses = fitting(List.filled(15, Cell {}), spot.pane)
  match rng.below(20) {
    0..=3 => :open_trial
    4..=10 => :put(spot, glasses[rng.below(glasses.size)])
    11 | 12 => :rule_it_out
    13 => if rng.below(2) == 0 { :keep_it } else { :drop_it }
    else => random_play(edit rng)
  }
}

test "two tabs agree with the model through trials, whatever is played" {
  set_time_limit(5m)
  var rng = random.new(each(0..4)), plays: List<Play> = [:note(:left, :gold), :open_trial]
  for _ in 0..40 { plays.push(random_play_with_trials(edit rng)) }
  check_game(plays, false)
}

fn random_play_with_erasing(edit rng: Rng) -> Play {
  spot = Spot.all[rng.below(4)]
  match rng.below(10) {
    0 | 1 => :rub_out(spot)
    2 | 3 => :delete(spot)
    4 | 5 => :slide_together
    6 => :note(spot, Glass.all[rng.below(4)])
    else => random_play_with_trials(edit rng)
  }
}

test "erasing takes no note that isn't drawn, whatever is played" {
  set_time_limit(5m)
  var rng = random.new(each(0..3)), plays = Spot.all.map(spot => Play.note(spot, :pearl))
  for _ in 0..30 { plays.push(random_play_with_erasing(edit rng)) }
  check_game(plays, false)
}

test "a glass clears the same notes in both tabs, and a reload clears no more" {
  set_time_limit(2m)
  notes = Spot.all.flat_map(spot => [Play.note(spot, :ruby), Play.note(spot, :gold)])
  plays: List<Play> = [
    :hint(3), :put(:middle, :ruby), :undo, :redo, :change_tabs, :note(:left, :ruby), :reload,
    :put(:middle, :gold), :rub_out(:middle), :undo, :undo,
  ]
  check_game(notes + plays, false)
}

test "a trial clears notes in both tabs once it's kept" {
  set_time_limit(2m)
  plays: List<Play> = [
    :note(:middle, :ruby), :note(:below, :gold), :open_trial, :put(:left, :ruby),
    :put(:behind, :gold), :change_tabs, :drop_it, :undo, :keep_it, :undo, :redo, :reload,
  ]
  check_game(plays, false)
}

test "a finished window takes no more moves, in either tab" {
  set_time_limit(2m)
  strays: List<Play> = [:put(:left, :pearl), :put(:left, :ruby), :rub_out(:behind), :hint(1)]
  check_game(
    [Play.put(:middle, :cobalt)] + strays + [:change_tabs] + strays + [:start_over, :undo],
    true,
  )
}

test "however a window comes to be finished, the sun shows in both tabs" {
  set_time_limit(2m)
  last = Play.put(:middle, :cobalt)
  ways: List<List<Play>> = [
    [last],
    [:hint(3)],
    [last, :undo, :redo],
    [last, :start_over, :undo],
    [:open_trial, last, :undo, :redo],
  ]
  part_both: List<Play> = [:slide_apart, :change_tabs, :slide_apart, :change_tabs]
  check_game(each(ways).flat_map(play => part_both + [play]), true)
}

test "a hint that's half given is dropped by an undo or a redo" {
  mistake = Play.put(:behind, :pearl)
  check_game([mistake, :hint(1), :undo, :hint(2), :redo, :hint(1), :hint(1)], false)
}

test "a hint that's half given is dropped by another tab's move" {
  check_game([:hint(2), :change_tabs, :put(:below, :gold), :change_tabs, :hint(3)], false)
}

test "whichever glass one step rules out, the page says so, with a caution for any firm glass" {
  set_time_limit(2m)
  (tab, firm) = (open_tab("/"), each([none, some(Glass.ruby), some(Glass.cobalt)]))
  var start = Model { cells: List.filled(15, Cell {}) }, ruled_out = 0
  if firm is some(glass) { make_play(tab, :put(:middle, glass), edit start) }
  make_play(tab, :open_trial, edit start)
  for number in 0..15 {
    for glass in Glass.all {
      var model = copy start
      model.take_step(number, glass)
      if not model.can_rule_out() { continue }
      color(tab, number, words.capitalized(glass.name))
      check_ruling_out(tab, edit model)
      for _ in 0..2 { tab.click("Undo") }
      ruled_out += 1
    }
  }

  expect ruled_out > 3
}
