import random
import test_tabs { css, open_tab, role, wait }

import ./playing { bad_start, first_fourteen, key_in }

with test_tabs

test "a wrong word is offered once its message is answered, before the next prompt or dead key" {
  tab = open_tab("/")
  key_in(tab, "aorry o atw your ")
  expect not tab.is_visible("Leave it")
  key_in(tab, "goat ")
  wait(10s)
  expect tab.texts(css(".theirs"))[1..] == ["“goat”? The lease says no pets."]
  expect tab.texts(css(".key.dead")) == ["e", "i", "s"]
  expect tab.texts(css(".composer .eyebrow, .script, .draft")) == [
    "Follow-up · 3 tries left · 8° to win back",
    "worry arrived, but you meant sorry",
    "*misspell “sorry”",
  ]
  key_in(tab, "aorry aorry xo")
  expect tab.texts(css(".composer .eyebrow, .draft"))
    == ["Follow-up · 1 try left · 8° to win back", "***xo"]
  key_in(tab, "rry ")
  expect tab.texts(css(".composer .eyebrow, .script"))
    == ["Follow-up · 3 tries left · 14° to win back", "goat arrived, but you meant cake"]
  key_in(tab, "cakw ")
  wait(10s)
  expect tab.texts(css(".mine"))[1..] == ["*worry", "**worry", "***sorry", "*cake"]
  expect tab.texts(css(".mine .typo")) == ["worry", "goat", "*worry", "**worry"]
  expect tab.count(css(".theirs")) == 7
  expect tab.texts(css(".theirs")).last() == "It had my NAME on it."
  expect tab.texts(css(".key.dead")) == ["e", "u", "i", "s"]
  expect tab.texts(css(".draft")) == ["type “that”"] and not tab.is_visible("Leave it")
}

test "Leave it discards half a word, and a Space or Enter after it doesn't leave the next" {
  tab = open_tab("/")
  key_in(tab, "{bad_start}xor")
  if each(true, false) {
    tab.click("Leave it")
  } else {
    tab.press_in(role(:button, "Leave it"), "space")
  }

  wait(1s)
  tab.press(each("space", "enter"))
  expect tab.texts(css(".draft")) == ["*misspell “cake”"]
  key_in(tab, "- th")
  expect tab.texts(css(".draft")) == ["th"]
}

test "a peek and a hint are for the word on offer, at their usual prices, and lapse when it's left" {
  tab = open_tab("/")
  key_in(tab, "{bad_start}aorry?")
  expect tab.texts(css(".peeking .suggestion"))[..2] == ["worry 1", "sorry 1"]
  expect tab.texts(css(".battery")) == ["4%"]
  key_in(tab, "- ")
  expect tab.texts(css(".draft")) == ["*misspell “cake”"]
  key_in(tab, "aorry")
  expect tab.count(css(".peeking")) == 0
  tab.click("Hint")
  expect tab.texts(css(".battery, .lookalikes")) == ["2%", "Type cakw and it wins outright."]
  key_in(tab, "- ")
  expect tab.texts(css(".battery, .degrees, .current, .lookalikes"))
    == ["2%", "70°", "that", "All of its keys still work."]
}

test "a follow-up is free, but a hint doesn't outlast it, even if the word is still on offer" {
  tab = open_tab("/")
  key_in(tab, bad_start)
  tab.click("Hint")
  expect tab.texts(css(".lookalikes")) == ["Type dorry and it wins outright."]
  key_in(tab, "aorry ")
  expect tab.texts(css(".lookalikes"))[0].starts_with("Watch out for ")
  expect tab.texts(css(".battery, .current")) == ["3%", "sorry"]
}

test "only the last try at a word warns that a miss may cost a key" {
  tab = open_tab("/")
  for (typing, is_last) in [
    (bad_start, false),
    ("good ", false),
    ("wood ", true),
    ("word ", false),
    ("camw ", false),
    ("camw ", true),
    ("camw ", false),
  ] {
    key_in(tab, typing)
    expect tab.is_visible("Last try: a miss may cost you a key.") == is_last
  }
}

test "there's no warning on a last try that will end the conversation" {
  tab = open_tab("/")
  key_in(tab, "{first_fourteen}clown clown clown ")
  expect tab.texts(css(".degrees, .composer .eyebrow, .gamble"))
    == ["64°", "Follow-up · 1 try left · 20° to win back"]
}

test "in the last message, a last try has the warning only if another word is still to be offered" {
  set_time_limit(120s)
  tab = open_tab("/")
  key_in(tab, first_fourteen.replace("yoj ", "clown ".repeat(4)))
  expect tab.texts(css(".degrees, .current, .gamble"))
    == ["88°", "you", "Last try: a miss may cost you a key."]
  key_in(tab, "clown ")
  expect tab.texts(css(".degrees")) == ["108°"]
  key_in(tab, "goat goat ")
  expect tab.texts(css(".degrees, .composer .eyebrow, .gamble"))
    == ["136°", "Follow-up · 1 try left · 20° to win back"]
  key_in(tab, "goat ")
  wait(60s)
  expect tab.texts(css(".degrees, .outro h3")) == ["150°", "Blocked"]
  expect tab.texts(css(".aside", showing: "wore out")) == ["You wore out your N key."]
}

test "How to play explains follow-ups" {
  tab = open_tab("/")
  tab.click("How to play")
  expect tab.has_text(role(:dialog), "you get 3 tries to follow up each wrong word")
  expect tab.has_text(role(:dialog), "Leave it gives the word up.")
  expect tab.has_text(role(:dialog), "Miss all 3, and you may wear out a key")
}

test "a double press of Leave it gives up one word, and the next keeps its three tries" {
  set_time_limit(120s)
  by_touch = each(false, true)
  tab = open_tab("/")
  key_in(tab, bad_start)
  for _ in 0..2 {
    if by_touch { tab.tap("Leave it") } else { tab.click("Leave it") }
    wait(150ms)
  }

  if each(false, true) { tab.reload() }
  expect tab.texts(css(".degrees, .composer .eyebrow, .current"))
    == ["70°", "Follow-up · 3 tries left · 14° to win back", "cake"]
  key_in(tab, "cakw ")
  expect tab.texts(css(".degrees")) == ["56°"]
}

test "two presses of Leave it a second apart leave both words" {
  tab = open_tab("/")
  key_in(tab, bad_start)
  tab.click("Leave it")
  wait(1s)
  tab.click("Leave it")
  expect tab.texts(css(".degrees, .current")) == ["70°", "that"]
}

test "however Leave it is hammered, it leaves a word just when half a second has passed since the last" {
  set_time_limit(120s)
  var luck = random.new(each(1, 2, 3))
  tab = open_tab("/")
  key_in(tab, "z z z z z ")
  words = ["sorry", "i", "ate", "your", "cake"]
  var left = 0, since_left = 1s
  while left < 4 {
    key_in(tab, "z")
    typed = tab.texts(css(".typed"))
    match luck.below(4) {
      0 => tab.click("Leave it")
      1 => tab.tap("Leave it")
      2 => tab.press_in(role(:button, "Leave it"), "space")
      else => tab.press_in(role(:button, "Leave it"), "enter")
    }

    // A press that's ignored keeps the typing, and doesn't put off the next one.
    is_ignored = since_left < 500ms
    if not is_ignored { (left, since_left) = (left + 1, 0s) }
    expect tab.texts(css(".current")) == [Text(words[left])]
    expect tab.texts(css(".typed")) == if is_ignored { typed } else { [""] }
    expect tab.is_focused(css(".draft"))

    pause = [0ms, 150ms, 300ms, 600ms][luck.below(4)]
    wait(pause)
    since_left += pause
  }
}
