import test_tabs { css, open_tab }

with test_tabs

test "the page opens on the first window, with its patches" {
  tab = open_tab("/")
  expect tab.is_visible("Chapel 1")
  expect tab.count(css(".blends .patch")) == 5
}
