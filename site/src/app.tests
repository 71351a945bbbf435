import test_tabs { css, open_tab }

import ./playing { clumsy, key_in }

with test_tabs

test "the page fits a real phone, with the whole keyboard in view" {
  set_time_limit(120s)
  tab = open_tab("/")
  tab.resize(360, 700)
  space = tab.bounding_box("Space")
  expect space.y + space.height <= 700.0
  expect not tab.overflows_horizontally(css("html"))
  key_in(tab, clumsy)
  expect not tab.overflows_horizontally(css("html"))
}

test "the page survives random use" {
  set_time_limit(120s)
  open_tab("/").run_random_steps(150)
}
