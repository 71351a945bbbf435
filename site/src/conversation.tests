import ./keys { Key, sentence, spell, spell_words, written }
import ./playing { bad_start, first_ten, play_out, play_with, the_goat, with_sam, working_keys }
import ./stories { Contact, Exchange, story_of }

// Sends the winning misspelling that the keyboard holds for the next word.
fn send_rescue(edit conversation: Conversation) {
  conversation.play(:send(conversation.keyboard.rescues[conversation.place()]))
}

// In this story, no key dies until the second message, which can only lose its I.
fn short_story() -> Conversation {
  exchanges: List<Exchange> = [
    Exchange { prompt: "Well?", deaths: 0, meant: spell_words("sorry sorry sorry"), thanks: "Hm." },
    Exchange { prompt: "Who?", deaths: 1, meant: spell_words("i"), thanks: "Ah." },
  ]
  Conversation(Story { scene: "", history: spell_words("worry"), exchanges }, 1)
}

fn after_sending(text: Str) -> Conversation {
  var conversation = short_story()
  play_out(edit conversation, text)
  conversation
}

fn said(conversation: Conversation) -> Text {
  sentence(conversation.originals.map(reading => reading.correction()))
}

// A wrong correction is sent, and a sent word wins the next tie.
expect said(after_sending("aorry sorry aorry")) == "worry sorry sorry"

expect written(after_sending("a a").keyboard.dead) == ""
expect written(after_sending("a a a - - -").keyboard.dead) == "i"

// Nothing is sent with a dead key, or after the end.
expect said(after_sending("a a a - - - i")) == "a a a"
expect said(after_sending("a a a - - - o o")) == "a a a i"

test "a peek is paid for once, and sends nothing" {
  var conversation = short_story()
  conversation.play(:peek(spell("aorry")))
  conversation.play(:peek(spell("aorry")))
  conversation.play(:peek([]))
  expect conversation.battery == 4 and said(conversation) == ""
  expect conversation.peek_at(spell("aorry"))?.correction() == spell("worry")
}

test "a peek settles a tie by the latest history, as sending does" {
  var conversation = after_sending("sorry")
  conversation.play(:peek(spell("aorry")))
  peek = conversation.peeks[0]
  conversation.play(:send(spell("aorry")))
  expect said(conversation) == "sorry sorry"
  expect conversation.originals[1] == peek
}

test "a hint is for the next word, wherever in the story it's asked for" {
  var conversation = Conversation(story_of(each(Contact.all)), 2), hints = 0
  while conversation.next_word() is some(meant) {
    var helped = copy conversation
    helped.play(:hint)
    expect (helped.hint is not none) == meant.any(letter => helped.keyboard.dead.has(letter))
    if helped.hint is some(typed) {
      helped.play(:send(typed))
      expect helped.originals[conversation.originals.size].correction() == meant
      hints += 1
    }

    send_rescue(edit conversation)
  }

  expect hints > 5  // So they weren't all in the first message.
}

test "a hint is paid for once, and only for a word that needs one" {
  expect not short_story().allows(:hint)
  var conversation = after_sending("a a a - - -")
  conversation.play(:hint)
  conversation.play(:hint)
  expect conversation.battery == 3 and conversation.hint == spell("u")
}

test "a flat battery stops the peeks but not the apology" {
  var conversation = short_story()
  for typed in spell_words("a b c d e f") { conversation.play(:peek(typed)) }
  expect conversation.battery == 0 and conversation.peeks.size == 5
  expect conversation.allows(:send(spell("sorry")))
}

test "every story loses several keys, and can still be sent word for word" {
  story = story_of(each(Contact.all))
  var conversation = Conversation(story, each(0..8))
  expect conversation.keyboard.dead.size >= 3
  while conversation.next_word() is not none { send_rescue(edit conversation) }
  expect said(conversation) == sentence(story.needed())
}

test "keys die only as a message begins, stay dead, and are each announced once" {
  story = story_of(each(Contact.all))
  var conversation = Conversation(story, 2)
  for count in 1..=15 {
    send_rescue(edit conversation)
    expect conversation.casualties.size == min(3, count / 5 + 1)
    expect conversation.keyboard.dead == conversation.casualties.flat_map(lost => lost)
  }

  expect conversation.keyboard.dead.size > conversation.casualties[0].size
  for index, exchange in story.exchanges {
    lost = conversation.casualties[index]
    expect lost.size <= exchange.deaths
    expect lost.all(victim => exchange.meant.any(word => word.has(victim)))
  }
}

// Each follow-up so far, and then the word on offer.
fn followed(conversation: Conversation) -> Text {
  var parts =
    conversation.follow_ups.map(past => "{past.stars} {written(past.reading.correction())}")
  if conversation.offer() is some(place) {
    parts.push("{written(conversation.originals[place].meant)}?")
  }

  parts.join(", ")
}

test "once a message is out, each wrong word is offered until it's right, left or tried thrice" {
  (typing, expected, dead) = each(
    ("aorry o atw your -", "", "esi"),
    ("xorry o atw your cajw", "", "esiu"),
    (bad_start, "sorry?", "esi"),
    ("{bad_start} -", "cake?", "esi"),
    ("{bad_start} - - -", "", "esiu"),
    ("{bad_start} xorry", "1 sorry, cake?", "esi"),
    ("{bad_start} xorry cakw", "1 sorry, 1 cake", "esiu"),
    ("{bad_start} aorry aorry", "1 worry, 2 worry, sorry?", "esi"),
    ("{bad_start} aorry aorry aorry", "1 worry, 2 worry, 3 worry, cake?", "esio"),
    ("{bad_start} aorry - goat goat cakw", "1 worry, 1 goat, 2 goat, 3 cake", "esiu"),
    ("{bad_start} - - that wax rhdw of mw", "was?", "esiu"),
  )
  conversation = with_sam(typing)
  expect (followed(conversation), written(conversation.keyboard.dead))
    == (Text(expected), Text(dead))
}

// A follow-up's tie is settled by the history as it stands, which the follow-up then joins.
expect followed(with_sam("xorry o atw your camw cajw")) == "1 came, cake?"
expect followed(with_sam("xorry o atw your camw cakw")) == "1 cake"
expect sentence(with_sam("{bad_start} xorry kalw").history[..3]) == "kale sorry goat"

test "whatever you've sent, the word on offer can be put right, and the same keys die till one wears out" {
  set_time_limit(120s)
  (story, seed) = (story_of(each(Contact.all)), each(2, 7))
  has_wear = each(false, true)
  var perfect = Conversation(story, seed), luck = random.new(seed)
  var conversation = copy perfect
  while perfect.next_word() is not none { send_rescue(edit perfect) }
  while conversation.next_word() is some(meant) {
    if conversation.offer() is not none {
      var mended = copy conversation
      send_rescue(edit mended)
      expect mended.follow_ups.last()?.reading.correction() == meant
    }

    working = working_keys(conversation)
    match luck.below(6) {
      0 => send_rescue(edit conversation)
      1 => conversation.play(:leave)
      else => play_with(edit conversation, :send([working[luck.below(working.size)]]), has_wear)
    }

    if conversation.follow_ups.all(past => past.worn_out is none) {
      expect conversation.casualties == perfect.casualties[..conversation.casualties.size]
    }
  }

  expect conversation.follow_ups.size > 10
  expect conversation.follow_ups.any(past => past.worn_out is not none) == has_wear
  if not has_wear { expect conversation.casualties == perfect.casualties }
}

// The keys that wore out, and then those that died before each message.
fn losses(conversation: Conversation) -> Text {
  worn = conversation.follow_ups.filter_map(past => past.worn_out)
  "{written(worn)}: {sentence(conversation.casualties)}"
}

test "a wrong third follow-up wears out the key that was pressed most, and then last" {
  (typing, expected) = each(
    ("{the_goat} camw camw", ": esi"),
    ("{the_goat} camw camw camw", "w: esi u"),
    ("{the_goat} camw camw cakw", ": esi u"),
    ("{the_goat} camw camw -", ": esi u"),
    // Each of the three tries counts, and the original word doesn't.
    ("{the_goat} zzz camw p", "z: esi u"),
    ("{the_goat} camw zzz p", "z: esi u"),
    ("{the_goat} g g xx", "x: esi u"),
    // The key dies at once, and the tries at one word don't count toward the next.
    ("{bad_start} good wood word", "o: esi"),
    ("{bad_start} good wood word camw camw camw", "ow: esi u"),
    ("{bad_start} zzzz zzzz - camw camw camw", "w: esi u"),
    // "rude" can't spare R, nor "your" Y, nor "cake" C. If no key can be spared, none wears out.
    ("{bad_start} aorry aorry aorry", "o: esi"),
    ("{the_goat} cry cry cry", ": esi u"),
    // The draw passes over a key that has worn out.
    ("{the_goat} up but fun that waz rhfw of mw", "u: esi d b"),
  )
  expect losses(with_sam(typing)) == expected
}

test "a peek wears nothing out" {
  var conversation = with_sam("{the_goat} camw camw")
  conversation.play(:peek(spell("zzzzzz")))
  play_out(edit conversation, "camw")
  expect losses(conversation) == "w: esi u" and conversation.battery == 4
}

test "in the last message, a key wears out only if another word is still on offer" {
  (typing, expected) = each(
    ("o wkll nakw yoj clown clown clown clown", ": esi u b"),
    ("clown wkll nakw yoj anothwr clown clown clown", ": esi u b"),
    ("o wkll nakw clown clown - clown clown clown", ": esi u b"),
    ("clown wkll nakw yoj clown clown clown clown", "n: esi u b"),
  )
  expect losses(with_sam("{first_ten}{typing}")) == expected
}

// A slow model of which key wears out (README.md, "Worn-out keys"): of the keys that a crack could
// take, the one that was pressed most, and among equals the one that was pressed last.
fn key_to_wear(keyboard: Keyboard, pressed: [Key]) -> Key? {
  var best: Key? = none, most = 0
  for used in pressed {
    presses = pressed.count(other => other == used)
    if presses < most { continue }
    var trial = copy keyboard
    trial.crack([used], 1)
    if trial.dead.has(used) { (best, most) = (used, presses) }
  }

  best
}

test "however you hammer the keys, just the right ones wear out, and you're never stuck" {
  set_time_limit(120s)
  (contact, seed) = (each(Contact.all), each(2, 7))
  var conversation = Conversation(story_of(contact), seed), luck = random.new(seed)
  var tries = List<Spelling>()
  while conversation.next_word() is some(meant) {
    (before, offered) = (copy conversation, conversation.offer())
    var mended = copy conversation
    send_rescue(edit mended)
    expect mended.history[0] == meant

    // So few keys make for many ties.
    var working = working_keys(before)
    luck.shuffle(edit working)
    typed = List.filled_by(luck.between(1, 4), _ => working[luck.below(3)])
    conversation.play(:send(typed))
    if offered is not none { tries.push(typed) }

    is_last_miss = tries.size == 3 and conversation.history[0] != meant
    expected = if is_last_miss and conversation.next_word() is not none {
      key_to_wear(before.keyboard, tries.flat_map(keystrokes => keystrokes))
    } else {
      none
    }

    drawn = conversation.casualties[before.casualties.size..].flat_map(lost => lost)
    worn =
      conversation.keyboard.dead[before.keyboard.dead.size..].filter(lost => not drawn.has(lost))
    expect worn.size <= 1 and worn.first() == expected
    expect conversation.follow_ups.get(before.follow_ups.size)?.worn_out == expected
    if conversation.offer() != offered { tries.clear() }
  }

  expect conversation.follow_ups.any(past => past.worn_out is not none)
}
