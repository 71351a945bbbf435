import codec
import random
import sha256

import ./dictionary
import ./keys { sentence, spell_words, written }
import ./playing { working_keys }
import ./saves { save_of }
import ./transcript

test "only a better ending replaces the best one" {
  var progress = Progress()
  for ending in [Ending.blocked, Ending.thawing, Ending.sore] {
    progress.record_ending(:mom, ending)
  }

  expect progress.best_endings.get(:mom) == :thawing and progress.best_endings.size == 1
}

test "any saved moves give the same conversation when they're read back" (moves: List<Move>) {
  var progress = Progress(), played = progress.resume(:sam)
  for move in moves {
    played.play(move)
    expect progress.record_move(:sam, progress.attempt_with(:sam), move)
  }

  resumed = json.decode<Progress>(json.encode(progress)).resume(:sam)
  expect resumed.originals == played.originals and resumed.battery == played.battery
  expect resumed.keyboard.dead == played.keyboard.dead and resumed.history == played.history
  expect resumed.follow_ups == played.follow_ups and resumed.offer() == played.offer()
  expect resumed.peeks == played.peeks and resumed.hint == played.hint
}

test "a conversation in which many keys wore out reads back as it was played" {
  set_time_limit(120s)
  contact = each(Contact.all)
  var progress = Progress(), played = progress.resume(contact), luck = random.new(Int(contact))
  while played.next_word() is not none {
    working = working_keys(played)
    move = Move.send(List.filled_by(3, _ => working[luck.below(working.size)]))
    played.play(move)
    expect progress.record_move(contact, progress.attempt_with(contact), move)
  }

  resumed = json.decode<Progress>(json.encode(progress)).resume(contact)
  expect played.follow_ups.count(past => past.worn_out is not none) >= 2
  expect resumed.keyboard.dead == played.keyboard.dead
  expect transcript.as_text(contact, resumed) == transcript.as_text(contact, played)
}

test "a new move is kept apart from the older ones, and is replayed after them" {
  var progress = json.decode<Progress>(save_of(without_follow_ups: "z", without_wear: "x"))
  expect progress.record_move(:sam, progress.attempt_with(:sam), :send([:c]))
  expect json.encode(progress)
    == save_of(without_follow_ups: "z", without_wear: "x", with_wear: "c")
  expect sentence(progress.resume(:sam).originals.map(reading => reading.typed)) == "z x c"
}

test "whatever a save leaves out is as in a new game" {
  progress = json.decode<Progress>(`{"attempts":[["sam",{}]]}`)
  expect json.encode(progress) == save_of(without_wear: "", with_wear: "")
}

// A save holds only a seed and moves. If an edit to the words, the costs or the search fails this
// test, it would also rewrite conversations that people have already had.
test "a first try that was saved by an earlier version replays as it was played" {
  (contact, lost, typing) = each(
    (Contact.sam, "esi u b", "dorry u atw yout cakw thar waa rydw ov mw o wjll hakw yoh anothwr"),
    (
      Contact.mom,
      "iote h l",
      "sprry u musswd ypur paryy ypu arw ygw bdsy mprywr u ppvw ypu sp mucy",
    ),
    (
      Contact.okafor,
      "lwmaf o dp",
      "thqt ejqio qqs jy rquot yiu qre q greqt bpss ikeqse ci nkt vire ke",
    ),
    (
      Contact.pruitt,
      "esriuv do n",
      "o dtogw ofwd yoyt todww j fwwl bax abpyt jt lwt mw plaht hfw pbwz",
    ),
    (
      Contact.priya,
      "tanwe gh i",
      "mu yoqsy qrhf roo fqr youd yroom lookrd si yqppy u mjss mu bdsy frurjd",
    ),
    (
      Contact.alex,
      "fdioeuan kh vs",
      "j rprgpt kyr rjhjwr xqtr ypj mwqj mprw tyqj wprl gjcw mw pbw lqwt cyqjcw",
    ),
  )
  var progress = Progress()
  for typed in spell_words(typing) {
    expect progress.record_move(contact, progress.attempt_with(contact), :send(typed))
  }

  resumed = progress.resume(contact)
  expect sentence(resumed.casualties) == lost
  expect resumed.originals.map(reading => reading.correction()) == story_of(contact).needed()
}

// The test above sends only winning typos, but any word can be what someone's typo became, and any
// history can have settled a tie. Changing this digest means accepting that such saves will replay
// with other words or another ending.
test "the words, tones and histories that saves depend on haven't changed" {
  set_time_limit(120s)
  words = dictionary.words.map(word => "{written(word)} {dictionary.tone_of(word).name}")
  histories = Contact.all.map(contact => sentence(story_of(contact).history))
  expect codec.hex(sha256.sha256((words + histories).join("\n"))[..8]) == "c240b1537936f749"
}
