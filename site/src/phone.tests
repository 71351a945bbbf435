import test_tabs { css, open_tab, wait }

import ./playing { bad_start, first_five, key_in }

with test_tabs

test "the first screen shows what to say, and which of its letters are dead" {
  tab = open_tab("/")
  expect tab.texts(css(".script")) == ["sorry i ate your cake"]
  expect tab.texts(css(".script .current")) == ["sorry"]
  expect tab.texts(css(".script .lost")) == ["s", "i", "e", "e"]
  expect tab.texts(css(".key.dead")) == ["e", "i", "s"]
}

test "a message with a wrong word is sent anyway, and once that's left another key dies" {
  tab = open_tab("/")
  key_in(tab, "aorry o atw your cakw - ")
  expect tab.texts(css(".mine")) == ["worry i ate your cake"]
  expect tab.count(css(".typing")) == 1
  wait(2s)
  expect tab.texts(css(".theirs"))[1..]
    == ["“worry”? Are you typing with your mouth full?", "It had my NAME on it."]
  expect tab.count(css(".typing")) == 0
  expect tab.texts(css(".key.dead")) == ["e", "u", "i", "s"]
  expect tab.is_visible("You mean to say · 2 of 3")
}

test "a peek shows the correction for 1%, and sends nothing" {
  tab = open_tab("/")
  expect tab.is_disabled("Peek")
  key_in(tab, "aorry??")
  expect tab.texts(css(".ranking h2")) == ["“aorry” would become worry"]
  expect tab.texts(css(".draft")) == ["aorry"]

  // The peek goes when the typing changes, and comes back for free.
  tab.press("backspace")
  expect tab.count(css(".suggestion")) == 0
  key_in(tab, "y")
  expect tab.texts(css(".suggestion")) == ["worry 1", "sorry 1", "wordy 2"]
  expect tab.texts(css(".battery")) == ["4%"]
  expect tab.attribute(css(".battery rect:last-child"), "width") == "4"
}

test "a flat battery gives no more help, but keeps the peeks that it paid for" {
  tab = open_tab("/")
  key_in(tab, "x?o?r?r?y?")
  expect tab.texts(css(".battery, .ranking h2")) == ["0%", "“xorry” would become sorry"]
  key_in(tab, "y?")
  expect tab.count(css(".peeking, .ranking")) == 0
  expect tab.is_disabled("Peek") and tab.is_disabled("Hint")
  tab.press("backspace")
  expect tab.texts(css(".ranking h2")) == ["“xorry” would become sorry"]
  tab.press("space")
  expect tab.texts(css(".degrees, .draft")) == ["56°", "sorry misspell “i”"]
}

test "a peek or a hint doesn't outlast its word" {
  tab = open_tab("/")
  tab.click("Hint")
  key_in(tab, "aorry?")
  expect tab.texts(css(".peeking .won")) == ["worry 1"]
  for _ in 0..5 { tab.press("backspace") }
  key_in(tab, "dorry aorry")
  expect tab.texts(css(".ranking h2")) == ["“dorry” became sorry"]
  expect tab.texts(css(".lookalikes")) == ["Watch out for by, my, up, us, do"]

  // The same keystrokes cost another 1%, and this time the tie goes the other way.
  key_in(tab, "?")
  expect tab.texts(css(".peeking .won")) == ["sorry 1"]
  expect tab.texts(css(".battery")) == ["1%"]
}

test "in a later message, the hint is for the highlighted word" {
  tab = open_tab("/")
  key_in(tab, "{first_five}that ")
  expect tab.texts(css(".script")) == ["that was rude of me"]
  expect tab.texts(css(".script .done")) == ["that"]
  expect tab.texts(css(".script .current")) == ["was"]
  tab.click("Hint")
  key_in(tab, "{tab.texts(css(".lookalikes b"))[0]} ")
  expect tab.texts(css(".draft")) == ["that was misspell “rude”"]
}

test "a hint gives a winning typo for 2%, while the battery lasts" {
  tab = open_tab("/")
  tab.click("Hint")
  expect tab.texts(css(".lookalikes")) == ["Type dorry and it wins outright."]
  expect tab.is_disabled("Hint")
  key_in(tab, "dorry ")
  tab.click("Hint")
  expect tab.texts(css(".lookalikes")) == ["Type u and it wins outright."]
  key_in(tab, "u atw")
  expect tab.texts(css(".draft")) == ["sorry i atw"]
  expect tab.texts(css(".battery")) == ["1%"] and tab.is_disabled("Hint")
  tab.click("Peek")
  expect tab.texts(css(".battery")) == ["0%"]
}

test "their temper and their face follow each word" {
  tab = open_tab("/")
  expect tab.texts(css(".degrees")) == ["60°"]
  key_in(tab, "xorry ")
  expect tab.texts(css(".degrees")) == ["56°"]
  expect (tab.attribute(css(".tube div"), "style") else "").contains("56%")
  key_in(tab, "goat fart goat ")
  expect tab.texts(css(".degrees")) == ["104°"]
  expect tab.attribute(css(".phone .mouth"), "d") == "M19 35Q24 28 29 35"
}

test "the clock moves a minute for each word of the apology, and not for a follow-up" {
  tab = open_tab("/")
  expect tab.is_visible("11:40 PM")
  for typing in [bad_start, "aorry ", "xorry ", "- "] {
    key_in(tab, typing)
    expect tab.is_visible("11:45 PM")
  }

  expect tab.texts(css(".degrees")) == ["70°"]
  key_in(tab, "that ")
  expect tab.is_visible("11:46 PM") and tab.texts(css(".degrees")) == ["66°"]
}
