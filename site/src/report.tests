import test_tabs { css, open_tab, wait }

import ./keys { sentence, written }
import ./playing { bad_start, clumsy, first_ten, flawless, good_rest, hopeless, key_in }
import ./progress { Progress }
import ./replies
import ./saves { save_of, write_save }
import ./stories { Contact, story_of }

with test_tabs

test "a flawless apology is forgiven" {
  tab = open_tab("/")
  key_in(tab, flawless)
  wait(10s)
  expect tab.texts(css(".report h2")) == ["You didn’t make it any worse"]
  expect tab.texts(css(".theirs")).last() == "We’re good. I hid a second cake anyway."
  expect tab.is_visible("Sam Forgiven") and tab.count(css(".contacts .earned")) == 3
}

test "everyone can be won over, by a typo for each highlighted word in turn" {
  contact = each(Contact.all)
  tab = open_tab("/")
  tab.click("{contact.title} {contact.relation}")
  var guide = Progress().resume(contact), answers = List<Text>()
  for exchange in story_of(contact).exchanges {
    for word in exchange.meant {
      expect tab.texts(css(".script .current")) == [written(word)]
      expect tab.count(css(".contacts .earned")) == 0
      typed = guide.keyboard.rescue_for(word) else panic("no key died")
      guide.play(:send(typed))
      key_in(tab, "{written(typed)} ")
    }

    answers += [exchange.prompt, exchange.thanks]
  }

  wait(10s)
  expect tab.texts(css(".mine"))
    == story_of(contact).exchanges.map(exchange => sentence(exchange.meant))
  expect tab.texts(css(".theirs")) == answers + [Text(replies.farewell(contact, :forgiven))]
  expect tab.is_visible("{contact.title} Forgiven") and tab.count(css(".contacts .earned")) == 3
}

test "the report shows how much worse the wrong words made it" {
  tab = open_tab("/")
  key_in(tab, clumsy)
  expect tab.texts(css(".report h2")) == ["Your typos made it 30° worse"]
  expect tab.texts(css(".summary")) == [
    "13 of 15 words arrived as meant. You put 0 right. Sam went from 60° to 30°. The dashed line down to 0° is the apology you meant to send.",
  ]
  expect tab.texts(css(".words .wrong")) == ["sorry worry", "cake goat"]
  expect tab.count(css(".contacts .earned")) == 2
  expect tab.texts(css(".outro h3")) == ["Mostly forgiven"]

  // A word is 27 across, and a degree is 1 up from 110.
  expect tab.attribute(css(".intended"), "points")
    == "35,50 62,54 89,58 116,62 143,66 170,70 197,74 224,78 251,82 278,86 305,90 332,94 359,98 386,102 413,106 440,110"
  expect tab.attribute(css(".actual"), "points")
    == "35,50 62,42 89,46 116,50 143,54 170,40 197,44 224,48 251,52 278,56 305,60 332,64 359,68 386,72 413,76 440,80"
  expect tab.texts(css("g.wrong text")) == ["worry", "goat"]
  expect tab.count(css(`g.wrong circle[cx="62"][cy="42"], g.wrong circle[cx="170"][cy="40"]`)) == 2
  expect tab.is_visible("11:55 PM")
}

test "the report counts the words put right apart from the others, and charts the follow-ups" {
  tab = open_tab("/")
  key_in(tab, "{bad_start}xorry cakw {good_rest}")
  expect tab.texts(css(".degrees, .outro h3, .report h2"))
    == ["8°", "Mostly forgiven", "Your typos made it 8° worse"]
  expect tab.texts(css(".summary"))[0]
    .starts_with("13 of 15 words arrived as meant. You put 2 right. Sam went from 60° to 8°.")
  expect tab.count(css(".words button")) == 17
  expect tab.texts(css(".report g text"))[3..8] == ["your", "goat", "*sorry", "*cake", "that"]

  // The follow-ups take them from 70° to 62° and 48°, while the dashed line waits at 40°.
  actual = tab.attribute(css(".actual"), "points") else ""
  intended = tab.attribute(css(".intended"), "points") else ""
  expect actual.contains(" 154,40 177,48 201,62 225,66 ") and actual.ends_with(" 440,102")
  expect intended.contains(" 154,70 177,70 201,70 225,74 ") and intended.ends_with(" 440,110")
  tab.click("Copy")
  expect (tab.copied() else "").lines()[3..9] == [
    "Me: worry i ate your goat",
    "Sam: “goat”? The lease says no pets.",
    "Me: *sorry",
    "Sam: Oh. “sorry.” Yeah, that makes more sense.",
    "Me: *cake",
    "Sam: “cake.” See? You CAN do it.",
  ]
}

test "the longest conversation is charted in rows, with every word in order and room for each" {
  set_time_limit(120s)
  tab = open_tab("/")
  tab.resize(375, 667)
  write_save(tab, save_of(without_wear: "clown ".repeat(60)))
  expect tab.texts(css(".degrees")) == ["1260°"]
  expect tab.texts(css(".summary"))[0]
    .starts_with("0 of 15 words arrived as meant. You put 0 right.")
  message = "clown ".repeat(5) + "*clown **clown ***clown ".repeat(5)
  expect tab.texts(css(".report g text")).join(" ") == message.repeat(3).trim()
  expect tab.count(css(".words button")) == 60

  dots = tab.bounding_boxes(css(".report circle"))
  for at in 1..dots.size {
    expect if at % 20 == 0 {
      dots[at].y > dots[at - 1].y + 50.0
    } else {
      dots[at].x > dots[at - 1].x + 13.0
    }
  }

  expect not tab.overflows_horizontally(css("html"))
}

test "any word in the report can be picked, to see its runners-up" {
  tab = open_tab("/")
  key_in(tab, clumsy)
  expect tab.texts(css(".ranking h2")) == ["“anothwr” became another"]
  tab.click("sorry worry")
  expect tab.texts(css(".ranking h2")) == ["“aorry” became worry"]

  // The pick doesn't carry over to another conversation.
  tab.click("Mom Your only mother")
  key_in(tab, "sprry u ")
  expect tab.texts(css(".ranking h2")) == ["“u” became i"]
}

test "the typo that would have worked is for the word that's picked" {
  tab = open_tab("/")
  key_in(tab, clumsy)
  tab.click("sorry worry")
  expect tab.texts(css(".hindsight")) == ["“dorry” would have got you “sorry”."]
  tab.click("cake goat")
  expect tab.texts(css(".words [aria-pressed=true]")) == ["cake goat"]
  expect tab.texts(css(".ranking h2")) == ["“goat” stayed goat"]
  expect tab.texts(css(".hindsight")) == ["“cakw” would have got you “cake”."]
  tab.click("rude")
  expect tab.texts(css(".ranking.right h2")) == ["“rhdw” became rude"]
  expect tab.count(css(".hindsight")) == 0
}

test "each follow-up can be picked too, after the message that it followed" {
  tab = open_tab("/")
  key_in(tab, "{bad_start}xorry goat cakw {good_rest}")
  expect tab.texts(css(".words button"))[..9]
    == ["sorry worry", "i", "ate", "your", "cake goat", "*sorry", "cake *goat", "**cake", "that"]
  expect tab.count(css(".words button")) == 18
  expect tab.texts(css(".words [aria-pressed=true]")) == ["another"]
  tab.click("**cake")
  expect tab.texts(css(".ranking.right h2, .hindsight")) == ["“cakw” became cake"]
  tab.click("cake *goat")
  expect tab.texts(css(".ranking h2, .hindsight"))
    == ["“goat” stayed goat", "“cakw” would have got you “cake”."]
  tab.click("rude")
  expect tab.texts(css(".ranking h2")) == ["“rhdw” became rude"]
}

test "a disaster gets you blocked, and the chart stretches to hold it" {
  tab = open_tab("/")
  key_in(tab, hopeless("a"))
  expect tab.texts(css(".outro h3")) == ["Blocked"]
  expect tab.texts(css(".report h2")) == ["Your typos made it 180° worse"]
  line = tab.attribute(css(".actual"), "points") else ""
  expect line.starts_with("35,77 ") and line.ends_with(" 440,10")
  expect tab.attribute(css("[aria-selected=true] .mouth"), "d") == "M19 35Q24 28 29 35"
}

test "there's no farewell, report or heart while the last word is on offer, even after a reload" {
  tab = open_tab("/")
  key_in(tab, flawless.replace("anothwr", "clown"))
  if each(true, false) { tab.reload() }
  wait(10s)
  expect tab.texts(css(".degrees, .composer .eyebrow, .current"))
    == ["24°", "Follow-up · 3 tries left · 20° to win back", "another"]
  expect tab.texts(css(".theirs")).last() == "“clown.” On my birthday."
  expect tab.count(css(".report, .outro, .earned")) == 0 and tab.is_visible("Sam Roommate")
  key_in(tab, "anothwr ")
  wait(10s)
  expect tab.texts(css(".degrees, .outro h3")) == ["4°", "Mostly forgiven"]
  expect tab.texts(css(".theirs")).last() == "I think that was an apology? You’re on dishes."
  expect tab.count(css(".report")) == 1 and tab.count(css(".contacts .earned")) == 2
}

test "leaving the last word on offer ends the apology, and records how" {
  tab = open_tab("/")
  key_in(tab, "{first_ten}{"clown ".repeat(5)}")
  expect tab.texts(css(".degrees")) == ["120°"] and tab.is_visible("Sam Roommate")
  key_in(tab, "o - - - - ")
  expect tab.texts(css(".degrees, .outro h3")) == ["100°", "Blocked"]
  tab.reload()
  expect tab.is_visible("Sam Blocked")
}

test "a finished conversation is all there when you come back to it" {
  tab = open_tab("/")
  key_in(tab, flawless)
  tab.click("Next: Mom")
  tab.click("Sam Forgiven")
  expect tab.count(css(".mine")) == 3 and tab.count(css(".theirs")) == 7
}
