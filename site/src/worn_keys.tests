// Worn-out keys, and the warning of them, as the page shows them.
import test_tabs { css, open_tab, wait }

import ./playing { bad_start, first_fourteen, key_in, the_goat }

with test_tabs

test "three misses wear out a key, which cracks, types nothing, and is announced and copied" {
  set_time_limit(120s)
  tab = open_tab("/")
  key_in(tab, "{the_goat}camw camw camw ")
  wait(10s)
  expect tab.texts(css(".mine"))[1..] == ["*came", "**came", "***came"]
  expect tab.texts(css(".degrees, .battery")) == ["5%", "82°"]
  expect tab.texts(css(".thread li"))[10..] == [
    "“came” again. So you meant it.",
    "You wore out your W key.",
    "It had my NAME on it.",
    "Your U key died.",
  ]
  expect tab.count(css(".cracks path")) == 5
  key_in(tab, "w")
  tab.click("w, dead")
  expect tab.texts(css(".draft")) == ["type “that”"]

  key_in(tab, "thar qaa rydr ov mr o qjll hakq yoh anothrr ")
  wait(10s)
  expect tab.texts(css(".mine"))[4..] == ["that was rude of me", "i will bake you another"]
  expect tab.texts(css(".aside")).last() == "Your B key died."
  expect tab.texts(css(".degrees, .outro h3")) == ["42°", "Still sore"]
  tab.click("Copy")
  expect (tab.copied() else "").lines()[10..14] == [
    "Sam: “came” again. So you meant it.",
    "(You wore out your W key.)",
    "Sam: It had my NAME on it.",
    "(Your U key died.)",
  ]
}

test "a worn-out key is already dead for the next word on offer, which can wear out another" {
  set_time_limit(120s)
  tab = open_tab("/")
  key_in(tab, "{bad_start}good wood word ")
  if each(true, false) { tab.reload() }
  expect tab.texts(css(".degrees, .current")) == ["94°", "cake"]
  expect tab.texts(css(".key.dead")) == ["e", "i", "o", "s"]
  tab.click("Hint")
  expect tab.texts(css(".lookalikes b")) == ["cakw"]
  key_in(tab, "camw camw camw ")
  wait(10s)
  expect tab.texts(css(".degrees")) == ["118°"]
  expect tab.texts(css(".aside"))[2..]
    == ["You wore out your O key.", "You wore out your W key.", "Your U key died."]
}

test "keystrokes that were peeked at and erased wear nothing out" {
  tab = open_tab("/")
  key_in(tab, "{the_goat}zzzzzz?")
  for _ in 0..6 { tab.press("backspace") }
  key_in(tab, "camw camw camw wz")
  expect tab.texts(css(".battery, .typed")) == ["4%", "z"]
  expect tab.texts(css(".key.dead")) == ["w", "e", "u", "i", "s"]
}

test "no key wears out if the third try is right, or the word is left" {
  (typing, degrees, last_bubble) = each(("cakw ", "60°", "***cake"), ("- ", "74°", "**came"))
  tab = open_tab("/")
  key_in(tab, "{the_goat}camw camw {typing}w")
  wait(10s)
  expect tab.texts(css(".degrees, .typed")) == [Text(degrees), "w"]
  expect tab.texts(css(".mine")).last() == last_bubble
  expect tab.texts(css(".aside"))[2..] == ["Your U key died."]
}

test "no key wears out on the try that ends the conversation" {
  tab = open_tab("/")
  key_in(tab, "{first_fourteen}{"clown ".repeat(4)}")
  wait(60s)
  expect tab.texts(css(".degrees, .outro h3")) == ["84°", "Worse than saying nothing"]
  expect tab.texts(css(".aside"))[2..] == ["Your U key died.", "Your B key died."]
}

test "only the last try at a word warns that a miss may cost a key" {
  tab = open_tab("/")
  for (typing, is_last) in [
    (bad_start, false),
    ("good ", false),
    ("wood ", true),
    ("word ", false),
    ("camw ", false),
    ("camw ", true),
    ("camw ", false),
  ] {
    key_in(tab, typing)
    expect tab.is_visible("Last try: a miss may cost you a key.") == is_last
  }
}

test "there's no warning on a last try that will end the conversation" {
  tab = open_tab("/")
  key_in(tab, "{first_fourteen}clown clown clown ")
  expect tab.texts(css(".degrees, .composer .eyebrow, .gamble"))
    == ["64°", "Follow-up · 1 try left · 20° to win back"]
}

test "in the last message, a last try has the warning only if another word is still to be offered" {
  set_time_limit(120s)
  tab = open_tab("/")
  key_in(tab, first_fourteen.replace("yoj ", "clown ".repeat(4)))
  expect tab.texts(css(".degrees, .current, .gamble"))
    == ["88°", "you", "Last try: a miss may cost you a key."]
  key_in(tab, "clown ")
  expect tab.texts(css(".degrees")) == ["108°"]
  key_in(tab, "goat goat ")
  expect tab.texts(css(".degrees, .composer .eyebrow, .gamble"))
    == ["136°", "Follow-up · 1 try left · 20° to win back"]
  key_in(tab, "goat ")
  wait(60s)
  expect tab.texts(css(".degrees, .outro h3")) == ["150°", "Blocked"]
  expect tab.texts(css(".aside", showing: "wore out")) == ["You wore out your N key."]
}
