import random
import test_tabs { BrowserTab, css, open_tab, role, wait }

import ./playing { key_in, open_touch_screen }

with test_tabs

test "How to play explains follow-ups" {
  tab = open_tab("/")
  tab.click("How to play")
  expect tab.has_text(role(:dialog), "you get 3 tries to follow up each wrong word")
  expect tab.has_text(role(:dialog), "Leave it gives the word up.")
  expect tab.has_text(role(:dialog), "Miss all 3, and you may wear out a key")
}

test "typing doesn't reach the phone while the instructions are open" {
  tab = open_tab("/")
  tab.click("How to play")
  key_in(tab, "x")
  tab.click("Got it")
  key_in(tab, "z")
  expect tab.texts(css(".typed")) == ["z"]
}

// Whether the open dialog shows the whole of its heading, and of the paragraph after that.
fn shows_beginning(tab: BrowserTab) -> Bool {
  frame = tab.bounding_box(role(:dialog))
  tab.bounding_boxes(css("dialog h2, dialog h2 + p")).all(box => {
    0.0 <= frame.y <= box.y and box.y + box.height <= frame.y + frame.height
  })
}

test "on a small phone, How to play opens at its heading every time" {
  set_time_limit(120s)
  (width, height) = each((375, 667), (320, 568))
  tab = open_touch_screen(width, height)
  for _ in 0..2 {
    tab.tap("How to play")
    wait(1s)
    expect tab.has_text(css("dialog h2 + p"), "Some keys are dead") and shows_beginning(tab)
    tab.scroll_by(role(:dialog), 0.0, 1000.0)
    expect not shows_beginning(tab)
    tab.tap("Got it")
    wait(1s)
  }
}

test "How to play opens at its heading on any screen, however it's opened and closed" {
  set_time_limit(120s)
  var luck = random.new(1)
  tab = open_tab("/")
  for _ in 0..12 {
    tab.resize(luck.between(320, 900), luck.between(320, 900))
    match luck.below(3) {
      0 => tab.click("How to play")
      1 => tab.tap("How to play")
      else => tab.press_in(role(:button, "How to play"), "enter")
    }

    wait(1s)
    expect shows_beginning(tab)
    tab.scroll_by(role(:dialog), 0.0, F64(luck.below(600)))
    tab.press(["escape", "space", "enter"][luck.below(3)])
    expect tab.count(role(:dialog)) == 0
    wait(1s)
  }
}
