import test_tabs { css, open_tab }

import ./playing { clumsy, flawless_to_mom, key_in }

with test_tabs

test "Copy, Next and Try again are about the person on the screen, and nobody else" {
  tab = open_tab("/")
  key_in(tab, "aorry ")
  tab.click("Mom Your only mother")
  key_in(tab, flawless_to_mom)
  expect tab.texts(css(".outro .primary")) == ["Next: Ms. Okafor"]
  tab.click("Copy")
  expect (tab.copied() else "").ends_with("\nMom: Come Sunday. I’ll make the thing you like.")
  tab.click("Try again")
  expect tab.texts(css(".script")) == ["sorry i missed your party"]
  tab.click("Sam Roommate")
  expect tab.texts(css(".draft")) == ["worry misspell “i”"]
}

test "trying again kills other keys, and keeps the best ending" {
  tab = open_tab("/")
  key_in(tab, clumsy)
  tab.click("Try again")
  dead = tab.texts(css(".key.dead"))
  expect dead.size == 3 and dead != ["e", "i", "s"]
  expect tab.count(css(".mine")) == 0
  tab.reload()
  expect tab.texts(css(".key.dead")) == dead
  expect tab.is_visible("Sam Mostly forgiven")
}

test "extra presses at the end do nothing, and the conversation can be copied" {
  tab = open_tab("/")
  key_in(tab, "{clumsy} x ")
  tab.press("enter")
  tab.click("Copy")
  expect (tab.copied() else "").contains(
    "\nMe: worry i ate your goat\nSam: “goat”? The lease says no pets.\n"
  )
  expect tab.is_visible("Conversation copied.")
  tab.click("Next: Mom")
  expect tab.texts(css(".script")) == ["sorry i missed your party"]
}
