import test_tabs { css, open_tab }

import ./playing { bad_start, first_fourteen, key_in }

with test_tabs

test "each keystroke is priced against the word that's meant" {
  tab = open_tab("/")
  expect tab.texts(css(".total")) == ["= 10"]
  key_in(tab, "qrrym")
  expect tab.texts(css(".wanted")) == ["s", "o", "r", "r", "y", "·"]
  expect tab.texts(css(".pressed")) == ["q", "·", "r", "r", "y", "m"]
  expect tab.texts(css(".price")) == ["2", "2", "0", "0", "0", "3"]
  expect tab.texts(css(".total")) == ["= 7"]
}

test "lookalikes are named for a word that has to be misspelled" {
  tab = open_tab("/")
  expect tab.texts(css(".lookalikes"))[0].starts_with("Watch out for worry, ")
  key_in(tab, "xorry ")

  // Y and P tie with the first three, and U and O only just beat the others.
  expect tab.texts(css(".lookalikes")) == ["Watch out for by, my, up, us, do"]
  key_in(tab, "o atw ")
  expect tab.texts(css(".lookalikes")) == ["All of its keys still work."]
  key_in(tab, first_fourteen.replace("xorry o atw ", ""))
  expect tab.texts(css(".lookalikes")) == ["Any of the closest typos will do."]
}

test "you aren't told that any close typo will do when the lit keys can call Mom a mugger" {
  tab = open_tab("/")
  tab.click("Mom Your only mother")
  key_in(tab, "sprry u musswd ypur paryy ypu arw ygw bdsy ")
  advice = tab.texts(css(".lookalikes"))
  key_in(tab, "mkggwr ")
  expect tab.texts(css(".ranking h2")) == ["“mkggwr” became mugger"]
  expect advice == ["Watch out for mugger"]
}

test "a word that's sent moves to the front of those that win ties" {
  tab = open_tab("/")
  key_in(tab, "xorry kalw ")
  expect tab.texts(css(".recent")) == ["Ties go to: kale, sorry, worry, fake, nude"]
}

test "the lookalikes, the lit keys and the running cost are for the word on offer" {
  tab = open_tab("/")
  key_in(tab, bad_start)
  expect tab.texts(css(".lookalikes"))[0].starts_with("Watch out for worry, ")
  expect tab.texts(css(".key.target, .total")) == ["s", "= 10"]
  key_in(tab, "xorry cak")
  expect tab.texts(css(".lookalikes"))[0].contains("came")
  expect tab.texts(css(".key.target, .total")) == ["e", "= 2"]
  expect tab.texts(css(".key")).filter(label => label.ends_with(" 1")) == ["w 1", "r 1", "d 1"]
  expect tab.texts(css(".recent"))
    == ["Ties go to: sorry, goat, your, ate, i, worry, fake, nude, kale"]
}
