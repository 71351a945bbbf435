import ./keys { Key, sentence, spell, spell_words, written }
import ./stories { Contact, Exchange, story_of }

// Sends the winning misspelling that the keyboard holds for the next word.
fn send_rescue(edit conversation: Conversation) {
  conversation.play(:send(conversation.keyboard.rescues[conversation.sent.size]))
}

// In this story, no key dies until the second message, which can only lose its I.
fn short_story() -> Conversation {
  exchanges: List<Exchange> = [
    Exchange { prompt: "Well?", deaths: 0, meant: spell_words("sorry sorry sorry"), thanks: "Hm." },
    Exchange { prompt: "Who?", deaths: 1, meant: spell_words("i"), thanks: "Ah." },
  ]
  Conversation(Story { scene: "", history: spell_words("worry"), exchanges }, 1)
}

fn after_sending(text: Str) -> Conversation {
  var conversation = short_story()
  for typed in spell_words(text) { conversation.play(:send(typed)) }
  conversation
}

fn said(conversation: Conversation) -> Text {
  sentence(conversation.sent.map(reading => reading.sent()))
}

// A wrong correction is sent, and a sent word wins the next tie.
expect said(after_sending("aorry sorry aorry")) == "worry sorry sorry"

expect written(after_sending("a a").keyboard.dead) == ""
expect written(after_sending("a a a").keyboard.dead) == "i"

// Nothing is sent with a dead key, or after the end.
expect said(after_sending("a a a i")) == "a a a"
expect said(after_sending("a a a o o")) == "a a a i"

test "a peek is paid for once, and sends nothing" {
  var conversation = short_story()
  conversation.play(:peek(spell("aorry")))
  conversation.play(:peek(spell("aorry")))
  conversation.play(:peek([]))
  expect conversation.battery == 4 and said(conversation) == ""
  expect conversation.peek_at(spell("aorry"))?.sent() == spell("worry")
}

test "a peek settles a tie by the latest history, as sending does" {
  var conversation = after_sending("sorry")
  conversation.play(:peek(spell("aorry")))
  peek = conversation.peeks[0]
  conversation.play(:send(spell("aorry")))
  expect said(conversation) == "sorry sorry"
  expect conversation.sent[1] == peek
}

test "a hint is for the next word, wherever in the story it's asked for" {
  var conversation = Conversation(story_of(each(Contact.all)), 2), hints = 0
  while conversation.next_word() is some(meant) {
    var helped = copy conversation
    helped.play(:hint)
    expect (helped.hint is not none) == meant.any(letter => helped.keyboard.dead.has(letter))
    if helped.hint is some(typed) {
      helped.play(:send(typed))
      expect helped.sent[conversation.sent.size].sent() == meant
      hints += 1
    }

    send_rescue(edit conversation)
  }

  expect hints > 5  // So they weren't all in the first message.
}

test "a hint is paid for once, and only for a word that needs one" {
  expect not short_story().allows(:hint)
  var conversation = after_sending("a a a")
  conversation.play(:hint)
  conversation.play(:hint)
  expect conversation.battery == 3 and conversation.hint == spell("u")
}

test "a flat battery stops the peeks but not the apology" {
  var conversation = short_story()
  for typed in spell_words("a b c d e f") { conversation.play(:peek(typed)) }
  expect conversation.battery == 0 and conversation.peeks.size == 5
  expect conversation.allows(:send(spell("sorry")))
}

test "every story loses several keys, and can still be sent word for word" {
  story = story_of(each(Contact.all))
  var conversation = Conversation(story, each(0..8))
  expect conversation.keyboard.dead.size >= 3
  while conversation.next_word() is not none { send_rescue(edit conversation) }
  expect said(conversation) == sentence(story.needed())
}

test "keys die only as a message begins, stay dead, and are each announced once" {
  story = story_of(each(Contact.all))
  var conversation = Conversation(story, 2)
  for count in 1..=15 {
    send_rescue(edit conversation)
    expect conversation.casualties.size == min(3, count / 5 + 1)
    expect conversation.keyboard.dead == conversation.casualties.flat_map(lost => lost)
  }

  expect conversation.keyboard.dead.size > conversation.casualties[0].size
  for index, exchange in story.exchanges {
    lost = conversation.casualties[index]
    expect lost.size <= exchange.deaths
    expect lost.all(victim => exchange.meant.any(word => word.has(victim)))
  }
}
