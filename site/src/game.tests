import test_tabs { BrowserTab, css, open_tab, wait }

import ./dictionary
import ./playing { bad_start, clumsy, first_five, key_in }
import ./saves { open_save, read_save, save_of, write_save }

with test_tabs

// A rescue is proved to be no longer than its word, so this leaves room to type it.
expect dictionary.words.all(word => 0 < word.size <= max_typed)

test "a reload doesn't unsend a word or recharge the battery" {
  tab = open_tab("/")
  key_in(tab, "aorry? ")
  tab.reload()
  expect tab.texts(css(".draft .typo")) == ["worry"]
  expect tab.texts(css(".battery")) == ["4%"]
}

test "each conversation keeps its place, and half a word doesn't follow you" {
  tab = open_tab("/")
  key_in(tab, "aorry o")
  tab.click("Mom Your only mother")
  expect tab.texts(css(".draft")) == ["misspell “sorry”"]
  tab.reload()
  expect tab.texts(css(".script")) == ["sorry i missed your party"]
  tab.click("Sam Roommate")
  expect tab.texts(css(".draft")) == ["worry misspell “i”"]
}

test "two tabs share a conversation, and leave each other's other ones alone" {
  (first, second) = (open_tab("/"), open_tab("/"))
  key_in(second, "xor")
  key_in(first, "aorry ")
  wait(1s)
  key_in(second, "o")
  first.click("Mom Your only mother")
  key_in(first, "sprry ")
  wait(1s)
  expect second.texts(css(".draft")) == ["worry o"]
  expect first.texts(css(".draft")) == ["sorry misspell “i”"]
}

test "when two tabs are typing the same word, it's sent once and they agree" {
  (first, second) = (open_tab("/"), open_tab("/"))
  key_in(first, "aorry")
  key_in(second, "xorry")
  key_in(first, " ")
  key_in(second, " ")
  wait(1s)
  for tab in [first, second] { expect tab.texts(css(".draft")) == ["worry misspell “i”"] }
}

test "a tab follows another's new try, even if that begins with the same dead keys" {
  tab = open_tab("/")

  // Like the first try, this one loses E, S and I. But then it loses W, and not U.
  write_save(tab, save_of(seed: 180))
  key_in(tab, first_five)
  expect tab.texts(css(".key.dead")) == ["w", "e", "i", "s"]
  tab.reload()
  expect tab.texts(css(".key.dead")) == ["w", "e", "i", "s"]
}

test "a tab follows another's help, even if the battery comes to the same" {
  tab = open_tab("/")
  key_in(tab, "x?o?")
  expect tab.texts(css(".battery")) == ["3%"]
  write_save(tab, save_of(without_follow_ups: "!"))
  expect tab.texts(css(".lookalikes")) == ["Type dorry and it wins outright."]
}

// Gives `tab` the save from another browser, without telling it. That's what a tab finds if it was
// frozen while another one was played.
fn miss_save(tab: BrowserTab, other: BrowserTab) {
  write_save(tab, read_save(other), is_heard: false)
}

test "a tab that has fallen behind doesn't save its typo as a later word" {
  (tab, other) = (open_tab("/"), open_tab("/", browser: "other"))
  key_in(other, "xorry o ")
  miss_save(tab, other)
  key_in(tab, "xorry ")
  tab.reload()
  expect tab.texts(css(".draft")) == ["sorry i misspell “ate”"]
}

test "Try again in a tab that has fallen behind doesn't erase a try that's under way" {
  set_time_limit(120s)
  (tab, other) = (open_tab("/"), open_tab("/", browser: "other"))
  for player in [tab, other] { key_in(player, clumsy) }
  other.click("Try again")
  key_in(other, "xx ")
  miss_save(tab, other)
  tab.click("Try again")
  expect tab.texts(css(".draft .typo")) == ["ex"]
}

test "if two tabs send at the same instant, the one whose save was lost follows the other" {
  (tab, other) = (open_tab("/"), open_tab("/", browser: "other"))
  key_in(tab, "xorry ")
  key_in(other, "aorry ")
  write_save(tab, read_save(other))
  key_in(tab, "o ")
  expect tab.texts(css(".draft")) == ["worry i misspell “ate”"]
  tab.reload()
  expect tab.texts(css(".draft")) == ["worry i misspell “ate”"]
}

test "whatever you do counts only if the screen shows the try that's saved" {
  set_time_limit(120s)
  shown = each(0, 14, 15)
  (seed, count) = each((2, 0), (2, 14), (2, 15), (180, 14), (180, 15))
  tab = open_tab("/")

  // Neither seed ever kills Z.
  missed = save_of(seed: seed, without_follow_ups: "z ".repeat(count))
  write_save(tab, save_of(seed: 2, without_follow_ups: "z ".repeat(shown)))
  write_save(tab, missed, is_heard: false)
  key_in(tab, "z")
  tab.click(if shown == 15 { "Try again" } else { each("Space", "Peek", "Hint") })
  has_counted = read_save(tab) != missed
  expect has_counted == (seed == 2 and count == shown)

  // Either way, the tab ends up showing the save. Half a word is no part of that.
  tab.press("backspace")
  wait(10s)
  screen = tab.screen()
  tab.reload()
  expect tab.screen() == screen
}

test "a reload or a second tab resumes at the same word and try" {
  set_time_limit(120s)
  (first, second) = (open_tab("/"), open_tab("/"))
  key_in(first, "{bad_start}- goat ")
  wait(1s)
  first.reload()
  for tab in [first, second, open_tab("/")] {
    expect tab.texts(css(".draft")) == ["**misspell “cake”"]
  }
}

test "a follow-up that lost a tie keeps its place through a reload, and a visit to someone else" {
  tab = open_tab("/")
  key_in(tab, "xorry o atw your camw ")
  expect tab.texts(css(".degrees")) == ["52°"]
  key_in(tab, "cajw ")
  tab.reload()
  tab.click("Mom Your only mother")
  expect tab.texts(css(".draft")) == ["misspell “sorry”"] and tab.count(css("button.leave")) == 0
  tab.click("Sam Roommate")
  expect tab.count(css("button.leave")) == 1
  expect tab.texts(css(".degrees, .composer .eyebrow, .current"))
    == ["60°", "Follow-up · 2 tries left · 8° to win back", "cake"]
  key_in(tab, "cakw ")
  wait(10s)
  expect tab.texts(css(".degrees, .mine")) == ["52°", "sorry i ate your came", "*came", "**cake"]
}

test "a tab that has fallen behind doesn't leave or follow up a word that it wasn't showing" {
  set_time_limit(120s)
  (tab, other) = (open_tab("/"), open_tab("/", browser: "other"))
  for player in [tab, other] { key_in(player, bad_start) }
  key_in(other, "- ")
  miss_save(tab, other)
  key_in(tab, each("- ", "xorry "))
  expect tab.texts(css(".draft")) == ["*misspell “cake”"]
  expect read_save(tab) == read_save(other)
}

test "a second tab loses the same key, even if the two take turns at the tries" {
  set_time_limit(120s)
  (first, second) = (open_tab("/"), open_tab("/"))
  for (tab, typing) in [(first, "{bad_start}good "), (second, "wood "), (first, "word")] {
    key_in(tab, typing)
    wait(1s)
  }

  // What's half typed in the other tab neither counts, nor outlasts the key.
  key_in(second, "zzzzzzo")
  key_in(first, " ")
  wait(10s)
  for tab in [first, second, open_tab("/")] {
    expect tab.texts(css(".key.dead")) == ["e", "i", "o", "s"]
    expect tab.texts(css(".draft")) == ["*misspell “cake”"]
    expect tab.texts(css(".aside")).last() == "You wore out your O key."
  }
}

test "a save that can't be read gives a fresh start" {
  tab = open_save(`{"attempts":[["sam",{"seed":-1`)
  key_in(tab, "xorry ")
  tab.reload()
  expect tab.texts(css(".draft")) == ["sorry misspell “i”"]
}

test "the game goes on when nothing can be saved" {
  tab = open_tab("/")
  tab.set_storage_full(true)
  tab.click("Mom Your only mother")
  key_in(tab, "sprry u ")
  expect tab.texts(css(".draft")) == ["sorry i misspell “missed”"]
  tab.click("Sam Roommate")
  tab.click("Mom Your only mother")
  expect tab.texts(css(".draft")) == ["sorry i misspell “missed”"]
}

test "you can try again when nothing can be saved" {
  tab = open_tab("/")
  tab.set_storage_full(true)
  key_in(tab, clumsy)
  tab.click("Try again")
  key_in(tab, "xx ")
  expect tab.texts(css(".draft .typo")) == ["ex"]
  expect tab.is_visible("Sam Mostly forgiven")
}
