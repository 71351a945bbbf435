import test_tabs { css, open_tab, wait }

import ./playing { clumsy, flawless, flawless_to_mom, key_in }

with test_tabs

test "Copy, Next and Try again are about the person on the screen, and nobody else" {
  tab = open_tab("/")
  key_in(tab, "aorry ")
  tab.click("Mom Your only mother")
  key_in(tab, flawless_to_mom)
  expect tab.texts(css(".outro .primary")) == ["Next: Ms. Okafor"]
  tab.click("Copy")
  expect (tab.copied() else "").ends_with("\nMom: Come Sunday. I’ll make the thing you like.")
  tab.click("Try again")
  expect tab.texts(css(".script")) == ["sorry i missed your party"]
  tab.click("Sam Roommate")
  expect tab.texts(css(".draft")) == ["worry misspell “i”"]
}

test "trying again kills other keys, and keeps the best ending" {
  tab = open_tab("/")
  key_in(tab, clumsy)
  tab.click("Try again")
  dead = tab.texts(css(".key.dead"))
  expect dead.size == 3 and dead != ["e", "i", "s"]
  expect tab.count(css(".mine")) == 0
  tab.reload()
  expect tab.texts(css(".key.dead")) == dead
  expect tab.is_visible("Sam Mostly forgiven")
}

test "extra presses at the end do nothing, and the conversation can be copied" {
  tab = open_tab("/")
  key_in(tab, "{clumsy} x ")
  tab.press("enter")
  tab.click("Copy")
  expect (tab.copied() else "").contains(
    "\nMe: worry i ate your goat\nSam: “goat”? The lease says no pets.\n"
  )
  expect tab.is_visible("Conversation copied.")
  tab.click("Next: Mom")
  expect tab.texts(css(".script")) == ["sorry i missed your party"]
}

test "Alex loses many keys at once, and has nobody to come next" {
  set_time_limit(120s)
  tab = open_tab("/")
  tab.click("Alex Love of your life")
  key_in(tab, "j rprgpt kyr rjhjwr xqtr ypj mwqj mprw tyqj wprl gjcw mw pbw lqwt cyqjcw ")
  wait(20s)
  expect tab.texts(css(".aside"))[1..] == [
    "Your F, D, I, O, E, U, A and N keys died.",
    "Your K and H keys died.",
    "Your V and S keys died.",
  ]
  expect tab.texts(css(".outro h3, .outro button")) == ["Forgiven", "Try again", "Copy"]
}

type RefusingCopier {}

RefusingCopier is Copier {
  fn write(self, _text: Str) -> Copier.write { :refused }
}

test "a browser that refuses the clipboard isn't said to have copied"
    with Copier = RefusingCopier {} {
  tab = open_tab("/")
  key_in(tab, flawless)
  tab.click("Copy")
  expect tab.is_visible("This browser wouldn’t copy it.")
  expect not tab.is_visible("Conversation copied.")
  expect tab.texts(css(".degrees, .outro h3")) == ["0°", "Forgiven"]
}
