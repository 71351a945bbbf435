import test_tabs { css, open_tab }

import ./playing { bad_start, key_in }

with test_tabs

test "the runners-up are shown with their costs, and the reasons for them" {
  tab = open_tab("/")
  key_in(tab, "xorry ")
  expect tab.texts(css(".suggestion")) == ["sorry 1", "worry 2", "curry 3"]
  expect tab.texts(css(".won.meant")) == ["sorry 1"]
  expect tab.texts(css(".ranking h2")) == ["“xorry” became sorry"]
  expect tab.texts(css(".ranking td"))[..6]
    == ["sorry meant", "x for s (1)", "1", "worry", "x for w (2)", "2"]
  expect tab.count(css(".reasons")) == 5
  expect tab.texts(css(".verdict")) == ["“sorry” won outright, by 1."]
}

test "an extra letter is named, and a win is by the gap to the runner-up" {
  tab = open_tab("/")
  key_in(tab, "anothwrr ")
  expect tab.texts(css(".source")) == ["“anothwrr” →"]
  expect tab.texts(css(".ranking td"))[..3] == ["another", "extra w (3) + r for e (1)", "4"]
  expect tab.texts(css(".suggestion"))[..2] == ["another 4", "smother 6"]
  key_in(tab, "anothwr ")
  expect tab.texts(css(".suggestion"))[..2] == ["another 1", "smother 3"]
  expect tab.texts(css(".verdict")) == ["“another” won outright, by 2."]
}

test "a peek isn't worded as if it had been sent" {
  tab = open_tab("/")
  wording = css(".source, .ranking .eyebrow, .ranking h2")
  key_in(tab, "worry?")
  expect tab.texts(wording) == ["Peek:", "Just a peek", "“worry” would stay worry"]
  key_in(tab, " ")
  expect tab.texts(wording) == ["“worry” →", "What autocorrect did", "“worry” stayed worry"]
}

test "a tie says how it was settled" {
  tab = open_tab("/")
  key_in(tab, "orry ")
  expect tab.texts(css(".suggestion")) == ["worry 2", "lorry 2", "prey 2"]
  expect tab.count(css(".won.meant")) == 0
  expect tab.texts(css(".reasons"))[0] == "missing w (2)"
  expect tab.is_visible("A tie. It went to “worry”, which you’d used most recently.")
  key_in(tab, "wa ")
  expect tab.is_visible("A tie between words you hadn’t used. “as” comes first in the alphabet.")
}

test "the word that was meant is priced even when it's nowhere near" {
  tab = open_tab("/")
  key_in(tab, "o ")
  expect tab.texts(css(".ranking td"))[15..]
    == ["sorry meant", "missing s (2) + missing r (2) + missing r (2) + missing y (2)", "8"]
}

test "a winning typo is shown once a wrong word is past following up, and never by a peek" {
  tab = open_tab("/")
  key_in(tab, "worry?")
  expect tab.count(css(".hindsight")) == 0
  key_in(tab, " ")
  expect tab.texts(css(".ranking h2")) == ["“worry” stayed worry"]
  for typing in ["", "a ", "atw your goat ", "aorry ", "aorry "] {
    key_in(tab, typing)
    expect tab.count(css(".hindsight")) == 0
  }

  // This wears out O.
  key_in(tab, "aorry ")
  expect tab.texts(css(".hindsight")) == ["“dprry” would have got you “sorry”."]
  key_in(tab, "a - ")
  expect tab.texts(css(".hindsight")) == ["“u” would have got you “i”."]
  key_in(tab, "gpat - ")
  expect tab.texts(css(".hindsight")) == ["“cakw” would have got you “cake”."]
  key_in(tab, "gpat?")
  expect tab.count(css(".hindsight")) == 0
}

test "the runners-up are for the word on offer, and those of the word just sent are kept below" {
  tab = open_tab("/")
  wording = css(".source, .ranking .eyebrow, .ranking h2")
  key_in(tab, bad_start)
  expect tab.texts(css(".suggestion.meant")) == ["sorry 1"]
  expect tab.texts(wording) == [
    "“aorry” →",
    "The word on offer",
    "“aorry” became worry",
    "What autocorrect did",
    "“goat” stayed goat",
  ]
  key_in(tab, "orry ")
  expect tab.texts(wording) == ["“orry” →", "The word on offer", "“orry” became worry"]
  key_in(tab, "xorry ")
  expect tab.texts(wording) == [
    "“goat” →",
    "The word on offer",
    "“goat” stayed goat",
    "What autocorrect did",
    "“xorry” became sorry",
  ]
  key_in(tab, "cakw ")
  expect tab.texts(wording) == ["“cakw” →", "What autocorrect did", "“cakw” became cake"]
}
