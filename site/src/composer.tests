import test_tabs { css, open_tab, wait }

import ./playing { bad_start, key_in }

with test_tabs

test "a wrong word is offered once its message is answered, before the next prompt or dead key" {
  tab = open_tab("/")
  key_in(tab, "aorry o atw your ")
  expect not tab.is_visible("Leave it")
  key_in(tab, "goat ")
  wait(10s)
  expect tab.texts(css(".theirs"))[1..] == ["“goat”? The lease says no pets."]
  expect tab.texts(css(".key.dead")) == ["e", "i", "s"]
  expect tab.texts(css(".composer .eyebrow, .script, .draft")) == [
    "Follow-up · 3 tries left · 8° to win back",
    "worry arrived, but you meant sorry",
    "*misspell “sorry”",
  ]
  key_in(tab, "aorry aorry xo")
  expect tab.texts(css(".composer .eyebrow, .draft"))
    == ["Follow-up · 1 try left · 8° to win back", "***xo"]
  key_in(tab, "rry ")
  expect tab.texts(css(".composer .eyebrow, .script"))
    == ["Follow-up · 3 tries left · 14° to win back", "goat arrived, but you meant cake"]
  key_in(tab, "cakw ")
  wait(10s)
  expect tab.texts(css(".mine"))[1..] == ["*worry", "**worry", "***sorry", "*cake"]
  expect tab.texts(css(".mine .typo")) == ["worry", "goat", "*worry", "**worry"]
  expect tab.count(css(".theirs")) == 7
  expect tab.texts(css(".theirs")).last() == "It had my NAME on it."
  expect tab.texts(css(".key.dead")) == ["e", "u", "i", "s"]
  expect tab.texts(css(".draft")) == ["type “that”"] and not tab.is_visible("Leave it")
}

test "a peek and a hint are for the word on offer, at their usual prices, and lapse when it's left" {
  tab = open_tab("/")
  key_in(tab, "{bad_start}aorry?")
  expect tab.texts(css(".peeking .suggestion"))[..2] == ["worry 1", "sorry 1"]
  expect tab.texts(css(".battery")) == ["4%"]
  key_in(tab, "- ")
  expect tab.texts(css(".draft")) == ["*misspell “cake”"]
  key_in(tab, "aorry")
  expect tab.count(css(".peeking")) == 0
  tab.click("Hint")
  expect tab.texts(css(".battery, .lookalikes")) == ["2%", "Type cakw and it wins outright."]
  key_in(tab, "- ")
  expect tab.texts(css(".battery, .degrees, .current, .lookalikes"))
    == ["2%", "70°", "that", "All of its keys still work."]
}

test "a follow-up is free, but a hint doesn't outlast it, even if the word is still on offer" {
  tab = open_tab("/")
  key_in(tab, bad_start)
  tab.click("Hint")
  expect tab.texts(css(".lookalikes")) == ["Type dorry and it wins outright."]
  key_in(tab, "aorry ")
  expect tab.texts(css(".lookalikes"))[0].starts_with("Watch out for ")
  expect tab.texts(css(".battery, .current")) == ["3%", "sorry"]
}
