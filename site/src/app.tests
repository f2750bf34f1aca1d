import test_tabs { css, open_tab, wait }

with test_tabs

test "the café is painted" {
  tab = open_tab("/")
  wait(100ms)
  expect tab.color_at(css("canvas"), 100.0, 100.0).a == 255
}
