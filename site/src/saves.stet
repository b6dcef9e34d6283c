// How work is kept in the browser. Nothing else on the page reads or writes its storage.
//
// Every tab shares one save, which holds all of the windows. A press first calls `catch_up`, and
// then each change that it makes is written by `save`.
import router
import storage
import ./catalog { WindowId }
import ./game
import ./progress { Progress, Work }

// Only this area outlasts a browser that's killed.
live saved = storage.slot(
  "two-layers-of-glass",
  Progress {},
  area: :unsent,
  on.outside_change: game.load_newest_board(),
)

// Earlier versions of the page saved here, and one may still be open in another tab.
live old_save = storage.slot("two-layers-of-glass", Progress {})

// The old save as it was when it was last carried over. It's in the old save's area, so that a
// crash sets both back together.
live carried = storage.slot("two-layers-of-glass.carried", Progress {})

pub live next_window = @saved.value.unfinished_after(game.id)

pub fn work_on(window: WindowId) -> Work { @saved.value.work_on(window) }

// The window in the address, or else the one that was played last.
pub fn starting_window() -> WindowId {
  slug = router.query("window") else (@saved.found else @old_save.value).latest
  WindowId.from_slug(slug) else catalog.first
}

pub type CatchUp = nothing_missed | missed_a_move

// A tab that was frozen may not have heard of another's move yet. This reads the saves again, which
// has the game load its newest board, and tells whether that was any different.
pub fn catch_up() -> ignorable CatchUp {
  seen = copy game.board
  @saved.read_again()
  carry_over()
  if game.board == seen { :nothing_missed } else { :missed_a_move }
}

pub fn save() {
  (slug, work) = (game.id.slug(), Work.of(game.board))
  @saved.change(it => it.windows[slug] = work)
  remember_window()
}

pub fn remember_window() {
  slug = game.id.slug()
  if @saved.value.latest != slug { @saved.change(it => it.latest = slug) }

  // A reload then stays on this window, whatever another tab has played since.
  router.replace("?window={slug}")
}

task follow_old_save {
  restart on @old_save.value

  carry_over()
}

// Takes in whatever has changed in the old save since this last ran.
fn carry_over() {
  @carried.read_again()
  @old_save.read_again()
  (before, after) = (copy @carried.value, copy @old_save.value)
  if before == after { return }
  @saved.change(it => it.take_changes(before, after))
  if not @saved.has_failed { @carried.set(after) }
  game.load_newest_board()
}
