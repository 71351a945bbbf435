import codec
import random
import sha256

import ./dictionary
import ./keys { sentence, spell_words, written }
import ./playing { working_keys }
import ./saves { save_of }
import ./transcript

test "only a better ending replaces the best one" {
  var progress = Progress()
  for ending in [Ending.blocked, Ending.thawing, Ending.sore] {
    progress.record_ending(:mom, ending)
  }

  expect progress.best_endings.get(:mom) == :thawing and progress.best_endings.size == 1
}

test "any saved moves give the same conversation when they're read back" (moves: List<Move>) {
  var progress = Progress(), played = progress.resume(:sam)
  for move in moves {
    played.play(move)
    expect progress.record_move(:sam, progress.attempt_with(:sam), move)
  }

  resumed = json.decode<Progress>(json.encode(progress)).resume(:sam)
  expect resumed.sent == played.sent and resumed.battery == played.battery
  expect resumed.keyboard.dead == played.keyboard.dead and resumed.history == played.history
  expect resumed.follow_ups == played.follow_ups and resumed.offer() == played.offer()
  expect resumed.peeks == played.peeks and resumed.hint == played.hint
}

test "a conversation in which many keys wore out reads back as it was played" {
  set_time_limit(120s)
  contact = each(Contact.all)
  var progress = Progress(), played = progress.resume(contact), luck = random.new(Int(contact))
  while played.next_word() is not none {
    working = working_keys(played)
    move = Move.send(List.filled_by(3, _ => working[luck.below(working.size)]))
    played.play(move)
    expect progress.record_move(contact, progress.attempt_with(contact), move)
  }

  resumed = json.decode<Progress>(json.encode(progress)).resume(contact)
  expect played.follow_ups.count(past => past.worn_out is not none) >= 2
  expect resumed.keyboard.dead == played.keyboard.dead
  expect transcript.as_text(contact, resumed) == transcript.as_text(contact, played)
}

test "a new move is kept apart from the older ones, and is replayed after them" {
  var progress = json.decode<Progress>(save_of(without_follow_ups: "z", without_wear: "x"))
  expect progress.record_move(:sam, progress.attempt_with(:sam), :send([:c]))
  expect json.encode(progress)
    == save_of(without_follow_ups: "z", without_wear: "x", with_wear: "c")
  expect sentence(progress.resume(:sam).sent.map(reading => reading.typed)) == "z x c"
}

test "whatever a save leaves out is as in a new game" {
  progress = json.decode<Progress>(`{"attempts":[["sam",{}]]}`)
  expect json.encode(progress) == save_of(without_wear: "", with_wear: "")
}

// A save holds only a seed and moves. If an edit to the words, the costs or the search fails this
// test, it would also rewrite conversations that people have already had.
test "a first try that was saved by an earlier version replays as it was played" {
  (contact, lost, typing) = each(
    (Contact.sam, "esi u b", "dorry u atw yout cakw thar waa rydw ov mw o wjll hakw yoh anothwr"),
    (
      Contact.mom,
      "iote h l",
      "sprry u musswd ypur paryy ypu arw ygw bdsy mprywr u ppvw ypu sp mucy",
    ),
    (
      Contact.okafor,
      "lwmaf o dp",
      "thqt ejqio qqs jy rquot yiu qre q greqt bpss ikeqse ci nkt vire ke",
    ),
    (
      Contact.pruitt,
      "esriuv do n",
      "o dtogw ofwd yoyt todww j fwwl bax abpyt jt lwt mw plaht hfw pbwz",
    ),
    (
      Contact.priya,
      "tanwe gh i",
      "mu yoqsy qrhf roo fqr youd yroom lookrd si yqppy u mjss mu bdsy frurjd",
    ),
    (
      Contact.alex,
      "fdioeuan kh vs",
      "j rprgpt kyr rjhjwr xqtr ypj mwqj mprw tyqj wprl gjcw mw pbw lqwt cyqjcw",
    ),
  )
  var progress = Progress()
  for typed in spell_words(typing) {
    expect progress.record_move(contact, progress.attempt_with(contact), :send(typed))
  }

  resumed = progress.resume(contact)
  expect sentence(resumed.casualties) == lost
  expect resumed.sent.map(reading => reading.sent()) == story_of(contact).needed()
}

// The test above sends only winning typos, but any word can be what someone's typo became, and any
// history can have settled a tie. Changing this digest means accepting that such saves will replay
// with other words or another ending.
test "the words, tones and histories that saves depend on haven't changed" {
  set_time_limit(120s)
  words = dictionary.words.map(word => "{written(word)} {dictionary.tone_of(word).name}")
  histories = Contact.all.map(contact => sentence(story_of(contact).history))
  expect codec.hex(sha256.sha256((words + histories).join("\n"))[..8]) == "c240b1537936f749"
}

// No first try's draw kills any of these keys.
fn draw_typo(edit luck: random.Rng) -> Text {
  typos = ["z", "x", "c", "j", "xz", "cq", "qxj"]
  typos[luck.below(typos.size)]
}

// `count` typos, with some help along the way.
fn typos_and_help(contact: Contact, count: Size) -> Text {
  var luck = random.new(Int(contact) * 100 + count), moves = List<Text>()
  for _ in 0..count {
    moves.push(draw_typo(edit luck))
    match luck.below(5) {
      0 => moves.push("!")
      1 => moves.push("{draw_typo(edit luck)}?")
      else => {}
    }
  }

  moves.join(" ")
}

// These digests were made by the last version that had no follow-ups.
test "a save from before follow-ups reads and stands as it did then, wherever it stopped" {
  set_time_limit(120s)
  (contact, digest) = each(
    (Contact.sam, "7369a428cd198e83"),
    (Contact.mom, "32f0f7b7f6f331d9"),
    (Contact.okafor, "b21788dcc0361f44"),
    (Contact.pruitt, "d87b1bc1108685d2"),
    (Contact.priya, "79af9f3bb10cf5fa"),
    (Contact.alex, "3394cc7f98982552"),
  )
  var seen = List<Text>()
  for count in [2, 5, 9, 10, 15] {
    save = save_of(contact: contact.name, without_follow_ups: typos_and_help(contact, count))
    chat = json.decode<Progress>(save).resume(contact)
    expect chat.sent.size == count
    seen += [
      transcript.as_text(contact, chat),
      "{temper.now(chat)}° {chat.battery}% {written(chat.next_word() else [])}",
      sentence(chat.history + [chat.keyboard.dead]),
      sentence(chat.peeks.map(peek => peek.sent()) + [chat.hint else []]),
    ]
  }

  expect codec.hex(sha256.sha256(seen.join("\n"))[..8]) == digest
}

// `count` moves, most of which are typos.
fn mostly_typos(contact: Contact, count: Size) -> Text {
  var luck = random.new(Int(contact) * 100 + count)
  moves = List.filled_by(count, _ => match luck.below(12) {
    0 => Text("-")
    1 => Text("!")
    else => draw_typo(edit luck)
  })

  moves.join(" ")
}

// These digests were made by the last version in which no key wore out.
test "a save from before keys wore out reads and stands as it did then, wherever it stopped" {
  set_time_limit(120s)
  (contact, digest) = each(
    (Contact.sam, "684d3aea7be90b20"),
    (Contact.mom, "a3433373067a9ac8"),
    (Contact.okafor, "7872efa034b2870d"),
    (Contact.pruitt, "04b4610a724ce7a5"),
    (Contact.priya, "1f59f5260dc16e7a"),
    (Contact.alex, "5e0ca080788a5e2c"),
  )
  var seen = List<Text>()
  for (oldest, count) in [(0, 14), (7, 16), (0, 70)] {
    save = save_of(
      contact: contact.name,
      without_follow_ups: "z ".repeat(oldest),
      without_wear: mostly_typos(contact, count),
    )
    chat = json.decode<Progress>(save).resume(contact)
    expect chat.follow_ups.any(past => past.stars == 3 and not past.reading.is_right())
    seen += [
      transcript.as_text(contact, chat),
      "{temper.now(chat)}° {chat.battery}% {written(chat.next_word() else [])}",
      sentence(chat.history + [chat.keyboard.dead, chat.hint else []]),
    ]
  }

  expect codec.hex(sha256.sha256(seen.join("\n"))[..8]) == digest
}
