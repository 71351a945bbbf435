import test_tabs { css, wait }

import ./playing { first_fourteen, key_in, open_touch_screen, press_at }

with test_tabs

test "a second tap on the space bar keeps the conversation that the first one finished" {
  set_time_limit(120s)
  (width, height) = each((820, 1180), (1024, 768), (1280, 900))
  pause = each(600ms, 1.5s)
  tab = open_touch_screen(width, height)
  key_in(tab, "{first_fourteen}anothwr")
  bar = tab.bounding_box("Space")
  press_at(tab, bar.x + 25.0, bar.y + 5.0)
  wait(pause)
  press_at(tab, bar.x + 25.0, bar.y + 5.0)
  if each(true, false) { tab.reload() }
  expect tab.texts(css(".degrees, .outro h3")) == ["0°", "Forgiven"]
  expect tab.count(css(".words button")) == 15

  wait(3s - pause)
  tab.tap("Try again")
  expect tab.texts(css(".degrees")) == ["60°"] and tab.count(css(".contacts .earned")) == 3
}
