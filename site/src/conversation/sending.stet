// Sending a word. Whatever the phone makes of your keystrokes goes out, right or wrong.
part of conversation

fn Conversation.read(self, typed: Spelling) -> Reading {
  Reading {
    meant: @keyboard.needed[@place()],
    typed,
    ranking: shortlist(typed, @history, dictionary.words),
  }
}

fn Conversation.send(edit self, reading: Reading) {
  proved require reading.meant == @next_word()

  (@peeks, @hint) = ([], none)
  @history.insert(0, reading.correction())
  if @offer() is some(place) {
    @follow_up(place, reading)
  } else {
    @originals.push(reading)
    @settled = next_wrong(@originals, @settled)
  }
}

// Every word that has gone out, in order, so each message is followed by its follow-ups.
pub fn Conversation.outbox(self) -> List<SentWord> {
  var words = List<SentWord>(), message_start = 0
  for place, reading in @originals {
    words.push(SentWord { place, stars: 0, reading })
    if @story.is_between_messages(place + 1) {
      words += @follow_ups.filter(past => message_start <= past.place <= place)
      message_start = place + 1
    }
  }

  words
}

// However badly it has gone so far, the next word can still be typed and sent as meant. If a word
// is on offer, it's that one.
pub proof fn never_stuck(conversation: Conversation, word: Spelling) {
  require conversation.next_word() == word and not conversation.keyboard.dead.is_empty()

  spec rescue = conversation.keyboard.rescues[conversation.place()]
  claim conversation.allows(:send(rescue))
  claim shortlist(rescue, conversation.history, dictionary.words)[0].word == word

  autocorrect.outright_win_is_chosen(rescue, word, conversation.history, dictionary.words)
}

// Before any key has died there are no rescues, but a built-in word can be typed as it is.
pub proof fn never_stuck_on_whole_keyboard(conversation: Conversation, word: Spelling) {
  require conversation.next_word() == word and conversation.keyboard.dead.is_empty()
  require dictionary.words.has(word) and not word.is_empty()
  claim conversation.allows(:send(word))
  claim shortlist(word, conversation.history, dictionary.words)[0].word == word

  autocorrect.exact_word_is_kept(word, conversation.history, dictionary.words)
}
