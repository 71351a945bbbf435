import test_tabs { css, open_tab, wait }

import ./playing { bad_start, first_fourteen, key_in }

with test_tabs

test "a wrong word is offered once its message is answered, before the next prompt or dead key" {
  tab = open_tab("/")
  key_in(tab, "aorry o atw your ")
  expect not tab.is_visible("Leave it")
  key_in(tab, "goat ")
  wait(10s)
  expect tab.texts(css(".theirs"))[1..] == ["“goat”? The lease says no pets."]
  expect tab.texts(css(".key.dead")) == ["e", "i", "s"]
  expect tab.texts(css(".composer .eyebrow, .script, .draft")) == [
    "Follow-up · 3 tries left · 8° to win back",
    "worry arrived, but you meant sorry",
    "*misspell “sorry”",
  ]
  key_in(tab, "aorry aorry xo")
  expect tab.texts(css(".composer .eyebrow, .draft"))
    == ["Follow-up · 1 try left · 8° to win back", "***xo"]
  key_in(tab, "rry ")
  expect tab.texts(css(".composer .eyebrow, .script"))
    == ["Follow-up · 3 tries left · 14° to win back", "goat arrived, but you meant cake"]
  key_in(tab, "cakw ")
  wait(10s)
  expect tab.texts(css(".mine"))[1..] == ["*worry", "**worry", "***sorry", "*cake"]
  expect tab.texts(css(".mine .typo")) == ["worry", "goat", "*worry", "**worry"]
  expect tab.count(css(".theirs")) == 7
  expect tab.texts(css(".theirs")).last() == "It had my NAME on it."
  expect tab.texts(css(".key.dead")) == ["e", "u", "i", "s"]
  expect tab.texts(css(".draft")) == ["type “that”"] and not tab.is_visible("Leave it")
}

test "a peek and a hint are for the word on offer, at their usual prices, and lapse when it's left" {
  tab = open_tab("/")
  key_in(tab, "{bad_start}aorry?")
  expect tab.texts(css(".peeking .suggestion"))[..2] == ["worry 1", "sorry 1"]
  expect tab.texts(css(".battery")) == ["4%"]
  key_in(tab, "- ")
  expect tab.texts(css(".draft")) == ["*misspell “cake”"]
  key_in(tab, "aorry")
  expect tab.count(css(".peeking")) == 0
  tab.click("Hint")
  expect tab.texts(css(".battery, .lookalikes")) == ["2%", "Type cakw and it wins outright."]
  key_in(tab, "- ")
  expect tab.texts(css(".battery, .degrees, .current, .lookalikes"))
    == ["2%", "70°", "that", "All of its keys still work."]
}

test "a follow-up is free, but a hint doesn't outlast it, even if the word is still on offer" {
  tab = open_tab("/")
  key_in(tab, bad_start)
  tab.click("Hint")
  expect tab.texts(css(".lookalikes")) == ["Type dorry and it wins outright."]
  key_in(tab, "aorry ")
  expect tab.texts(css(".lookalikes"))[0].starts_with("Watch out for ")
  expect tab.texts(css(".battery, .current")) == ["3%", "sorry"]
}

test "only the last try at a word warns that a miss may cost a key" {
  tab = open_tab("/")
  for (typing, is_last) in [
    (bad_start, false),
    ("good ", false),
    ("wood ", true),
    ("word ", false),
    ("camw ", false),
    ("camw ", true),
    ("camw ", false),
  ] {
    key_in(tab, typing)
    expect tab.is_visible("Last try: a miss may cost you a key.") == is_last
  }
}

test "there's no warning on a last try that will end the conversation" {
  tab = open_tab("/")
  key_in(tab, "{first_fourteen}clown clown clown ")
  expect tab.texts(css(".degrees, .composer .eyebrow, .gamble"))
    == ["64°", "Follow-up · 1 try left · 20° to win back"]
}

test "in the last message, a last try has the warning only if another word is still to be offered" {
  set_time_limit(120s)
  tab = open_tab("/")
  key_in(tab, first_fourteen.replace("yoj ", "clown ".repeat(4)))
  expect tab.texts(css(".degrees, .current, .gamble"))
    == ["88°", "you", "Last try: a miss may cost you a key."]
  key_in(tab, "clown ")
  expect tab.texts(css(".degrees")) == ["108°"]
  key_in(tab, "goat goat ")
  expect tab.texts(css(".degrees, .composer .eyebrow, .gamble"))
    == ["136°", "Follow-up · 1 try left · 20° to win back"]
  key_in(tab, "goat ")
  wait(60s)
  expect tab.texts(css(".degrees, .outro h3")) == ["150°", "Blocked"]
  expect tab.texts(css(".aside", showing: "wore out")) == ["You wore out your N key."]
}
