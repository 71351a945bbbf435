import test_tabs { css, open_tab, wait }

import ./playing { key_in }

with test_tabs

test "a reload doesn't unsend a word or recharge the battery" {
  tab = open_tab("/")
  key_in(tab, "aorry? ")
  tab.reload()
  expect tab.texts(css(".draft .typo")) == ["worry"]
  expect tab.texts(css(".battery")) == ["4%"]
}

test "each conversation keeps its place, and half a word doesn't follow you" {
  tab = open_tab("/")
  key_in(tab, "aorry o")
  tab.click("Mom Your only mother")
  expect tab.texts(css(".draft")) == ["misspell “sorry”"]
  tab.reload()
  expect tab.texts(css(".script")) == ["sorry i missed your party"]
  tab.click("Sam Roommate")
  expect tab.texts(css(".draft")) == ["worry misspell “i”"]
}

test "two tabs share a conversation, and leave each other's other ones alone" {
  (first, second) = (open_tab("/"), open_tab("/"))
  key_in(second, "xor")
  key_in(first, "aorry ")
  wait(1s)
  key_in(second, "o")
  first.click("Mom Your only mother")
  key_in(first, "sprry ")
  wait(1s)
  expect second.texts(css(".draft")) == ["worry o"]
  expect first.texts(css(".draft")) == ["sorry misspell “i”"]
}

test "the game goes on when nothing can be saved" {
  tab = open_tab("/")
  tab.set_storage_full(true)
  tab.click("Mom Your only mother")
  key_in(tab, "sprry u ")
  expect tab.texts(css(".draft")) == ["sorry i misspell “missed”"]
}

test "typing doesn't reach the phone while the instructions are open" {
  tab = open_tab("/")
  tab.click("How to play")
  key_in(tab, "x")
  tab.click("Got it")
  key_in(tab, "z")
  expect tab.texts(css(".typed")) == ["z"]
}
