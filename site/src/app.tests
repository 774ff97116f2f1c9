import test_tabs { css, open_tab, wait }

test "the pond fills the canvas with lit tiles" with test_tabs {
  tab = open_tab("/")
  wait(100ms)
  width = tab.bounding_box(css("canvas")).width
  middle = tab.color_at(css("canvas"), width * 0.53, width * 0.53)
  expect middle.g > 160 and middle.b > 160 and middle.r < 130
  expect tab.color_at(css("canvas"), 2.0, 2.0).a == 0
}
