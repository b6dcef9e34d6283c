test "a slug names its window, and nothing else names one" {
  expect WindowId.from_slug("rose-18") == some(WindowId { frame: :rose, number: 18 })
  expect WindowId.from_slug(each("rose-19", "rose-0", "rose", "oval-1", "")) is none
}
