import test_tabs { css, open_tab, wait }

import ./playing { bad_start, first_five, first_fourteen, key_in, the_goat }

with test_tabs

test "the first screen shows what to say, and which of its letters are dead" {
  tab = open_tab("/")
  expect tab.texts(css(".script")) == ["sorry i ate your cake"]
  expect tab.texts(css(".script .current")) == ["sorry"]
  expect tab.texts(css(".script .lost")) == ["s", "i", "e", "e"]
  expect tab.texts(css(".key.dead")) == ["e", "i", "s"]
}

test "a message with a wrong word is sent anyway, and once that's left another key dies" {
  tab = open_tab("/")
  key_in(tab, "aorry o atw your cakw - ")
  expect tab.texts(css(".mine")) == ["worry i ate your cake"]
  expect tab.count(css(".typing")) == 1
  wait(2s)
  expect tab.texts(css(".theirs"))[1..]
    == ["“worry”? Are you typing with your mouth full?", "It had my NAME on it."]
  expect tab.count(css(".typing")) == 0
  expect tab.texts(css(".key.dead")) == ["e", "u", "i", "s"]
  expect tab.is_visible("You mean to say · 2 of 3")
}

test "a peek shows the correction for 1%, and sends nothing" {
  tab = open_tab("/")
  expect tab.is_disabled("Peek")
  key_in(tab, "aorry??")
  expect tab.texts(css(".ranking h2")) == ["“aorry” would become worry"]
  expect tab.texts(css(".draft")) == ["aorry"]

  // The peek goes when the typing changes, and comes back for free.
  tab.press("backspace")
  expect tab.count(css(".suggestion")) == 0
  key_in(tab, "y")
  expect tab.texts(css(".suggestion")) == ["worry 1", "sorry 1", "wordy 2"]
  expect tab.texts(css(".battery")) == ["4%"]
  expect tab.attribute(css(".battery rect:last-child"), "width") == "4"
}

test "a peek or a hint doesn't outlast its word" {
  tab = open_tab("/")
  tab.click("Hint")
  key_in(tab, "aorry?")
  expect tab.texts(css(".peeking .won")) == ["worry 1"]
  for _ in 0..5 { tab.press("backspace") }
  key_in(tab, "dorry aorry")
  expect tab.texts(css(".ranking h2")) == ["“dorry” became sorry"]
  expect tab.texts(css(".lookalikes")) == ["Watch out for by, my, up, us, do"]

  // The same keystrokes cost another 1%, and this time the tie goes the other way.
  key_in(tab, "?")
  expect tab.texts(css(".peeking .won")) == ["sorry 1"]
  expect tab.texts(css(".battery")) == ["1%"]
}

test "in a later message, the hint is for the highlighted word" {
  tab = open_tab("/")
  key_in(tab, "{first_five}that ")
  expect tab.texts(css(".script")) == ["that was rude of me"]
  expect tab.texts(css(".script .done")) == ["that"]
  expect tab.texts(css(".script .current")) == ["was"]
  tab.click("Hint")
  key_in(tab, "{tab.texts(css(".lookalikes b"))[0]} ")
  expect tab.texts(css(".draft")) == ["that was misspell “rude”"]
}

test "a hint gives a winning typo for 2%, while the battery lasts" {
  tab = open_tab("/")
  tab.click("Hint")
  expect tab.texts(css(".lookalikes")) == ["Type dorry and it wins outright."]
  expect tab.is_disabled("Hint")
  key_in(tab, "dorry ")
  tab.click("Hint")
  expect tab.texts(css(".lookalikes")) == ["Type u and it wins outright."]
  key_in(tab, "u atw")
  expect tab.texts(css(".draft")) == ["sorry i atw"]
  expect tab.texts(css(".battery")) == ["1%"] and tab.is_disabled("Hint")
  tab.click("Peek")
  expect tab.texts(css(".battery")) == ["0%"]
}

test "their temper and their face follow each word" {
  tab = open_tab("/")
  expect tab.texts(css(".degrees")) == ["60°"]
  key_in(tab, "xorry ")
  expect tab.texts(css(".degrees")) == ["56°"]
  expect (tab.attribute(css(".tube div"), "style") else "").contains("56%")
  key_in(tab, "goat fart goat ")
  expect tab.texts(css(".degrees")) == ["104°"]
  expect tab.attribute(css(".phone .mouth"), "d") == "M19 35Q24 28 29 35"
}

test "three misses wear out a key, which cracks, types nothing, and is announced and copied" {
  set_time_limit(120s)
  tab = open_tab("/")
  key_in(tab, "{the_goat}camw camw camw ")
  wait(10s)
  expect tab.texts(css(".mine"))[1..] == ["*came", "**came", "***came"]
  expect tab.texts(css(".degrees, .battery")) == ["5%", "82°"]
  expect tab.texts(css(".thread li"))[10..] == [
    "“came” again. So you meant it.",
    "You wore out your W key.",
    "It had my NAME on it.",
    "Your U key died.",
  ]
  expect tab.count(css(".cracks path")) == 5
  key_in(tab, "w")
  tab.click("w, dead")
  expect tab.texts(css(".draft")) == ["type “that”"]

  key_in(tab, "thar qaa rydr ov mr o qjll hakq yoh anothrr ")
  wait(10s)
  expect tab.texts(css(".mine"))[4..] == ["that was rude of me", "i will bake you another"]
  expect tab.texts(css(".aside")).last() == "Your B key died."
  expect tab.texts(css(".degrees, .outro h3")) == ["42°", "Still sore"]
  tab.click("Copy")
  expect (tab.copied() else "").lines()[10..14] == [
    "Sam: “came” again. So you meant it.",
    "(You wore out your W key.)",
    "Sam: It had my NAME on it.",
    "(Your U key died.)",
  ]
}

test "a worn-out key is already dead for the next word on offer, which can wear out another" {
  set_time_limit(120s)
  tab = open_tab("/")
  key_in(tab, "{bad_start}good wood word ")
  if each(true, false) { tab.reload() }
  expect tab.texts(css(".degrees, .current")) == ["94°", "cake"]
  expect tab.texts(css(".key.dead")) == ["e", "i", "o", "s"]
  tab.click("Hint")
  expect tab.texts(css(".lookalikes b")) == ["cakw"]
  key_in(tab, "camw camw camw ")
  wait(10s)
  expect tab.texts(css(".degrees")) == ["118°"]
  expect tab.texts(css(".aside"))[2..]
    == ["You wore out your O key.", "You wore out your W key.", "Your U key died."]
}

test "keystrokes that were peeked at and erased wear nothing out" {
  tab = open_tab("/")
  key_in(tab, "{the_goat}zzzzzz?")
  for _ in 0..6 { tab.press("backspace") }
  key_in(tab, "camw camw camw wz")
  expect tab.texts(css(".battery, .typed")) == ["4%", "z"]
  expect tab.texts(css(".key.dead")) == ["w", "e", "u", "i", "s"]
}

test "no key wears out if the third try is right, or the word is left" {
  (typing, degrees, last_bubble) = each(("cakw ", "60°", "***cake"), ("- ", "74°", "**came"))
  tab = open_tab("/")
  key_in(tab, "{the_goat}camw camw {typing}w")
  wait(10s)
  expect tab.texts(css(".degrees, .typed")) == [Text(degrees), "w"]
  expect tab.texts(css(".mine")).last() == last_bubble
  expect tab.texts(css(".aside"))[2..] == ["Your U key died."]
}

test "no key wears out on the try that ends the conversation" {
  tab = open_tab("/")
  key_in(tab, "{first_fourteen}{"clown ".repeat(4)}")
  wait(60s)
  expect tab.texts(css(".degrees, .outro h3")) == ["84°", "Worse than saying nothing"]
  expect tab.texts(css(".aside"))[2..] == ["Your U key died.", "Your B key died."]
}
