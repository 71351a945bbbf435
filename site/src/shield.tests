import random
import test_tabs { BoundingBox, BrowserTab, css, role, wait }

import ./playing { first_fourteen, flawless, key_in, open_touch_screen, press_at }
import ./saves { read_save, write_save }

with test_tabs

test "a second tap on the space bar keeps the conversation that the first one finished" {
  set_time_limit(120s)
  (width, height) = each((820, 1180), (1024, 768), (1280, 900))
  tab = open_touch_screen(width, height)
  key_in(tab, first_fourteen)
  unfinished = read_save(tab)
  for (pause, reloads) in [(600ms, false), (600ms, true), (1.5s, false), (1.5s, true)] {
    write_save(tab, unfinished)
    key_in(tab, "anothwr")
    bar = tab.bounding_box("Space")
    press_at(tab, bar.x + 25.0, bar.y + 5.0)
    wait(pause)
    press_at(tab, bar.x + 25.0, bar.y + 5.0)
    if reloads { tab.reload() }
    expect tab.texts(css(".degrees, .outro h3")) == ["0°", "Forgiven"]
    expect tab.count(css(".words button")) == 15

    wait(3s - pause)
    tab.tap("Try again")
    expect tab.texts(css(".degrees")) == ["60°"] and tab.count(css(".contacts .earned")) == 3
  }
}

// All that any of the ending's buttons would change.
fn outcome(tab: BrowserTab) -> (Text?, Text?, List<Text>) {
  (read_save(tab), tab.copied(), tab.texts(css("[aria-pressed=true], dialog")))
}

// Presses about the same spot twice, from 0.1 to 1.9 s apart, and expects nothing of the second.
fn press_twice(tab: BrowserTab, box: BoundingBox, edit luck: random.Rng) {
  x = box.x + 6.0 + luck.float() * (box.width - 12.0)
  y = box.y + 4.0 + luck.float() * (box.height / 2.0 - 4.0)
  by_touch = luck.below(3) > 0
  press_at(tab, x, y, by_touch: by_touch)
  expect tab.count(css(".outro")) == 1 and tab.count(css("dialog")) == 0
  before = outcome(tab)
  wait(Duration.from_ms(luck.between(100, 1900)))

  // A finger never lands on quite the same pixel.
  press_at(tab, x + 20.0 * luck.float() - 10.0, y + 20.0 * luck.float() - 10.0, by_touch: by_touch)
  expect outcome(tab) == before
}

test "however a tap ends a conversation, on any screen, another on that spot presses nothing" {
  set_time_limit(120s)
  (typing, button) = each(("", "Space"), ("clown ", "Space"), ("clown ", "Leave it"))
  var luck = random.new(each(1, 2))
  tab = open_touch_screen(1280, 900)
  key_in(tab, "{first_fourteen}{typing}")
  unfinished = read_save(tab)
  for _ in 0..8 {
    tab.resize(luck.between(320, 1400), luck.between(700, 1200))
    write_save(tab, unfinished)
    key_in(tab, "anothwr")
    press_twice(tab, tab.bounding_box(button), edit luck)
    wait(2s)
  }
}

test "a second tap doesn't reach Try again when the first one closed How to play" {
  set_time_limit(120s)

  // The backdrop is over Try again on the tablet, and Got it is on the phone.
  (width, height) = each((1024, 1180), (390, 844))
  tab = open_touch_screen(width, height)
  key_in(tab, flawless)
  box = tab.bounding_box("Try again")
  var luck = random.new(1)
  for _ in 0..4 {
    tab.tap("How to play")
    wait(1s)
    press_twice(tab, box, edit luck)
    wait(2s)
  }
}

test "the ending's buttons work at once from another spot, or after a word sent by the keyboard" {
  set_time_limit(120s)
  tab = open_touch_screen(820, 1180)
  key_in(tab, "{first_fourteen}anothwr")
  bar = tab.bounding_box("Space")
  if each(true, false) {
    press_at(tab, bar.x + 25.0, bar.y + 5.0)
    tab.tap("Next: Mom")
    expect tab.texts(css(".phone h2")) == ["Mom"]
  } else {
    tab.press_in(role(:button, "Space"), "enter")
    tab.tap("Try again")
    expect tab.texts(css(".degrees")) == ["60°"]
  }

  expect tab.count(css(".shield")) == 0
}
