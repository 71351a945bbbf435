// Saves from the two older versions of the game read as they were played.
import codec
import json
import random
import sha256
import test_tabs { css, wait }

import ./keys { sentence, written }
import ./playing { bad_start, good_rest, key_in, the_goat }
import ./progress { Progress }
import ./saves { open_save, save_of }
import ./stories { Contact }
import ./temper
import ./transcript

// No first try's draw kills any of these keys.
fn draw_typo(edit luck: random.Rng) -> Text {
  typos = ["z", "x", "c", "j", "xz", "cq", "qxj"]
  typos[luck.below(typos.size)]
}

// `count` typos, with some help along the way.
fn typos_and_help(contact: Contact, count: Size) -> Text {
  var luck = random.new(Int(contact) * 100 + count), moves = List<Text>()
  for _ in 0..count {
    moves.push(draw_typo(edit luck))
    match luck.below(5) {
      0 => moves.push("!")
      1 => moves.push("{draw_typo(edit luck)}?")
      else => {}
    }
  }

  moves.join(" ")
}

// These digests were made by the last version that had no follow-ups.
test "a save from before follow-ups reads and stands as it did then, wherever it stopped" {
  set_time_limit(120s)
  (contact, digest) = each(
    (Contact.sam, "7369a428cd198e83"),
    (Contact.mom, "32f0f7b7f6f331d9"),
    (Contact.okafor, "b21788dcc0361f44"),
    (Contact.pruitt, "d87b1bc1108685d2"),
    (Contact.priya, "79af9f3bb10cf5fa"),
    (Contact.alex, "3394cc7f98982552"),
  )
  var seen = List<Text>()
  for count in [2, 5, 9, 10, 15] {
    save = save_of(contact: contact.name, without_follow_ups: typos_and_help(contact, count))
    chat = json.decode<Progress>(save).resume(contact)
    expect chat.originals.size == count
    seen += [
      transcript.as_text(contact, chat),
      "{temper.now(chat)}° {chat.battery}% {written(chat.next_word() else [])}",
      sentence(chat.history + [chat.keyboard.dead]),
      sentence(chat.peeks.map(peek => peek.correction()) + [chat.hint else []]),
    ]
  }

  expect codec.hex(sha256.sha256(seen.join("\n"))[..8]) == digest
}

test "a conversation that was finished before follow-ups stays finished, with its hearts"
    with test_tabs {
  tab = open_save(save_of(without_follow_ups: "{bad_start}{good_rest}", best_ending: "thawing"))
  expect tab.texts(css(".degrees, .outro h3")) == ["30°", "Mostly forgiven"]
  expect tab.texts(css(".mine"))
    == ["worry i ate your goat", "that was rude of me", "i will bake you another"]
  expect tab.count(css(".contacts .earned")) == 2
}

test "a message that went out before follow-ups isn't offered, but the next one is" with test_tabs {
  tab = open_save(save_of(without_follow_ups: bad_start))
  expect tab.texts(css(".degrees, .current")) == ["70°", "that"] and not tab.is_visible("Leave it")
  expect tab.texts(css(".key.dead")) == ["e", "u", "i", "s"]
  key_in(tab, "that wax rhdw of mw ")
  tab.reload()
  expect tab.texts(css(".script")) == ["wax arrived, but you meant was"]
}

test "a message that was begun before follow-ups can be followed up" with test_tabs {
  tab = open_save(save_of(without_follow_ups: "aorry o"))
  expect tab.texts(css(".current")) == ["ate"]
  key_in(tab, "atw your cakw ")
  if each(true, false) { tab.reload() }
  expect tab.texts(css(".script")) == ["worry arrived, but you meant sorry"]
}

// `count` moves, most of which are typos.
fn mostly_typos(contact: Contact, count: Size) -> Text {
  var luck = random.new(Int(contact) * 100 + count)
  moves = List.filled_by(count, _ => match luck.below(12) {
    0 => Text("-")
    1 => Text("!")
    else => draw_typo(edit luck)
  })

  moves.join(" ")
}

// These digests were made by the last version in which no key wore out.
test "a save from before keys wore out reads and stands as it did then, wherever it stopped" {
  set_time_limit(120s)
  (contact, digest) = each(
    (Contact.sam, "684d3aea7be90b20"),
    (Contact.mom, "a3433373067a9ac8"),
    (Contact.okafor, "7872efa034b2870d"),
    (Contact.pruitt, "04b4610a724ce7a5"),
    (Contact.priya, "1f59f5260dc16e7a"),
    (Contact.alex, "5e0ca080788a5e2c"),
  )
  var seen = List<Text>()
  for (oldest, count) in [(0, 14), (7, 16), (0, 70)] {
    save = save_of(
      contact: contact.name,
      without_follow_ups: "z ".repeat(oldest),
      without_wear: mostly_typos(contact, count),
    )
    chat = json.decode<Progress>(save).resume(contact)
    expect chat.follow_ups.any(past => past.stars == 3 and not past.reading.is_right())
    seen += [
      transcript.as_text(contact, chat),
      "{temper.now(chat)}° {chat.battery}% {written(chat.next_word() else [])}",
      sentence(chat.history + [chat.keyboard.dead, chat.hint else []]),
    ]
  }

  expect codec.hex(sha256.sha256(seen.join("\n"))[..8]) == digest
}

test "a third try from before keys wore out wears out nothing, even once you've played on"
    with test_tabs {
  tab = open_save(save_of(without_wear: "{the_goat} camw camw camw that waz"))
  expect tab.texts(css(".degrees, .current")) == ["74°", "rude"]
  expect tab.texts(css(".aside"))[1..] == ["Your E, S and I keys died.", "Your U key died."]
  key_in(tab, "rhdw ")
  if each(true, false) { tab.reload() }
  expect tab.texts(css(".degrees, .draft")) == ["70°", "that was rude type “of”"]
  expect tab.texts(css(".key.dead")) == ["e", "u", "i", "s"]
}

test "a third try wears out a key for good, even if the first two are from before keys wore out"
    with test_tabs {
  // In the second case, only the older tries pressed Z.
  (older, worn, lost) = each(("camw camw", "W", "w e u i s"), ("zz zz", "Z", "e u i s z"))
  tab = open_save(save_of(without_wear: "{the_goat} {older}"))
  expect tab.has_text(css(".composer .eyebrow"), "1 try left")
  key_in(tab, "camw ")
  if each(true, false) { tab.reload() } else { wait(10s) }
  expect tab.texts(css(".key.dead")).join(" ") == lost
  expect tab.is_visible("You wore out your {worn} key.")
}

test "a save that spans all three versions plays each move by its own rules" with test_tabs {
  set_time_limit(120s)
  tab = open_save(
    save_of(
      without_follow_ups: bad_start,
      without_wear: "that wax rhdw of mw wax wax wax",
      with_wear: "o wkll nakw clown clown clown clown clown",
    )
  )
  expect tab.texts(css(".degrees, .composer .eyebrow, .current"))
    == ["174°", "Follow-up · 3 tries left · 20° to win back", "another"]
  expect tab.texts(css(".key.dead")) == ["e", "u", "i", "s", "b", "n"]
  expect tab.texts(css(".aside", showing: "wore out")) == ["You wore out your N key."]
  key_in(tab, "- ")
  if each(false, true) { tab.reload() }
  expect tab.texts(css(".outro h3")) == ["Blocked"]
  expect tab.texts(css(".summary"))[0].starts_with("10 of 15 words arrived as meant.")
  expect tab.count(css(".words button")) == 21
}
