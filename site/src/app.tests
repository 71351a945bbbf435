import test_tabs { css, open_tab, wait }

import ./playing { clumsy, first_fourteen, key_in, the_goat }

with test_tabs

test "the example in README.md runs as shown" {
  set_time_limit(120s)
  tab = open_tab("/")
  expect tab.texts(css(".degrees, .script")) == ["60°", "sorry i ate your cake"]
  expect tab.is_visible("Your E, S and I keys died.")
  for (typed, degrees) in [
    ("aorry", 68), ("o", 64), ("atw", 60), ("your", 56), ("cakw", 52), ("xorry", 44),
  ] {
    key_in(tab, "{typed} ")
    expect tab.texts(css(".degrees")) == ["{degrees}°"]
  }

  wait(10s)
  expect tab.texts(css(".thread li"))[3..] == [
    "worry i ate your cake",
    "“worry”? Are you typing with your mouth full?",
    "*sorry",
    "Oh. “sorry.” Yeah, that makes more sense.",
    "It had my NAME on it.",
    "Your U key died.",
  ]
}

test "the page fits a real phone, with the whole keyboard in view" {
  set_time_limit(120s)
  tab = open_tab("/")
  tab.resize(360, 700)
  space = tab.bounding_box("Space")
  expect space.y + space.height <= 700.0
  expect not tab.overflows_horizontally(css("html"))
  key_in(tab, clumsy)
  expect not tab.overflows_horizontally(css("html"))
}

test "a small phone shows the running cost and the latest words, without scrolling" {
  set_time_limit(120s)
  tab = open_tab("/")
  expect tab.texts(css(".brief")) == []
  tab.resize(375, 667)
  for (typing, line) in [
    ("", "Cost 10 Ties go to: worry, fake, nude, kale"),
    ("xor", "Cost 5 Ties go to: worry, fake, nude, kale"),
    (" o atw your goat ", "Cost 10 Ties go to: goat, your, ate, i, cod, worry, fake, nude, kale"),
    ("- cakw", "Cost 1 Ties go to: goat, your, ate, i, cod, worry, fake, nude, kale"),
  ] {
    key_in(tab, typing)
    expect tab.texts(css(".brief")) == [Text(line)]
    for box in tab.bounding_boxes(css("h1, .brief, .brief b, .space")) {
      expect box.y >= 0.0 and box.y + box.height <= 667.0 and box.x + box.width <= 375.0
    }

    expect tab.bounding_box(css(".thread")).height >= 110.0
    expect not tab.overflows_horizontally(css("html"))
  }
}

test "a small phone shows the last try's warning with the rest of the composer, without scrolling" {
  set_time_limit(120s)
  tab = open_tab("/")
  tab.resize(375, 667)

  // The second case has the longest word to follow up. It's the last, so it has no warning.
  (typing, warnings) = each(
    ("{the_goat}camw camw ", 1),
    ("{first_fourteen}clown clown clown ", 0),
    (first_fourteen.replace("yoj ", "clown ".repeat(4)), 1),
  )
  key_in(tab, typing)
  boxes = tab.bounding_boxes(css("h1, .gamble, .leave, .brief, .space"))
  expect boxes.size == 4 + warnings
  for box in boxes {
    expect box.y >= 0.0 and box.y + box.height <= 667.0 and box.x + box.width <= 375.0
  }

  expect tab.bounding_box(css(".thread")).height >= 110.0
  expect not tab.overflows_horizontally(css("html"))
}

test "the page survives random use" {
  set_time_limit(120s)
  open_tab("/").run_random_steps(150)
}
