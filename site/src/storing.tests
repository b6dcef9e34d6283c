// Helpers that write a save from outside the page, as another tab would.
import json
import test_tabs { BrowserTab }
import ./catalog { WindowId }
import ./progress { Progress, Work }

// This is spelled apart from saves.stet, so that the tests notice if the page's key changes.
pub const save_key = "two-layers-of-glass"

// Replaces the whole save. A tab that's frozen doesn't hear of it.
pub fn store_progress(tab: BrowserTab, progress: Progress, is_heard: Bool = true) {
  tab.store(:unsent, save_key, json.encode(progress), is_heard: is_heard)
}

// Replaces one window's work, and leaves the rest of the save.
pub fn store_work(tab: BrowserTab, slug: Str, work: Work, is_heard: Bool = true) {
  var progress = json.decode<Progress>(tab.stored(:unsent, save_key) else "\{}")
  progress.windows[slug] = work
  store_progress(tab, progress, is_heard: is_heard)
}

// Opens a window that has this work saved.
pub fn resume(tab: BrowserTab, id: WindowId, work: Work) {
  store_work(tab, id.slug(), work)
  tab.visit("/?window={id.slug()}")
}
