test "a slug names its window, and nothing else names one" {
  expect WindowId.from_slug("rose-18") == some(WindowId { frame: :rose, number: 18 })
  expect WindowId.from_slug(each("rose-19", "rose-0", "rose", "oval-1", "")) is none
}

// Work is saved under the slug, so two windows that shared one would overwrite each other.
test "each of the 54 windows has a slug of its own" {
  expect Set.of(all().map(id => id.slug())).size == 54
  for id in all() { expect WindowId.from_slug(id.slug()) == some(id) }
}
