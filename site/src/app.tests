import test_tabs { css, open_tab, wait }

with test_tabs

test "the canvas is painted" {
  tab = open_tab("/")
  wait(200ms)
  expect tab.color_at(css("canvas"), 5.0, 5.0).a == 255
}
