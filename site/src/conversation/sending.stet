// Sending a word. Whatever the phone makes of your keystrokes goes out, right or wrong.
part of conversation

fn Conversation.read(self, typed: Spelling) -> Reading {
  Reading {
    meant: @keyboard.needed[@place()],
    typed,
    ranking: shortlist(typed, @history, dictionary.words),
  }
}

fn Conversation.send(edit self, reading: Reading) {
  proved require reading.meant == @next_word()

  (@peeks, @hint) = ([], none)
  @history.insert(0, reading.correction())
  if @offer() is some(place) {
    @follow_up(place, reading)
  } else {
    @originals.push(reading)
    @settled = next_wrong(@originals, @settled)
  }
}

// Every word that has gone out, in order, so each message is followed by its follow-ups.
pub fn Conversation.outbox(self) -> List<SentWord> {
  var words = List<SentWord>(), message_start = 0
  for place, reading in @originals {
    words.push(SentWord { place, stars: 0, reading })
    if @story.is_between_messages(place + 1) {
      words += @follow_ups.filter(past => message_start <= past.place <= place)
      message_start = place + 1
    }
  }

  words
}

pub proof fn nothing_is_unsent(before: Conversation, move: Move, rules: Rules) {
  spec after = before.played(move, rules)
  claim after.originals.size >= before.originals.size
    and after.originals[..before.originals.size] == before.originals
  claim after.follow_ups.size >= before.follow_ups.size
    and after.follow_ups[..before.follow_ups.size] == before.follow_ups
}

pub proof fn correction_goes_out(before: Conversation, move: Move, rules: Rules) {
  spec after = before.played(move, rules)

  // The correction goes out whether or not it's right, and depends only on the keystrokes and
  // the history. It's a follow-up just if a word was on offer. No other move sends a word or
  // changes the history.
  spec is_original = before.offer() is none
  claim match move {
    :send(typed) if before.allows(move) => {
      reading = if is_original { after.originals.last() } else { after.follow_ups.last()?.reading }
      after.originals.size == before.originals.size + (if is_original { 1 } else { 0 })
        and after.follow_ups.size == before.follow_ups.size + (if is_original { 0 } else { 1 })
        and reading is some(went)
        and went.meant == before.next_word()
        and went.typed == typed
        and went.ranking == shortlist(typed, before.history, dictionary.words)
        and went.correction() == went.ranking[0].word
        and after.history == [went.correction()] + before.history
    }
    else => after.originals == before.originals
      and after.follow_ups == before.follow_ups
      and after.history == before.history
  }

  // Nobody who finds a winning typo has a wrong word sent for them.
  claim if move is :send(typed) and before.allows(move) and before.next_word() is some(meant) {
    if is_outright_win(typed, meant, dictionary.words) { after.history[0] == meant }
  }
}

// However badly it has gone so far, the next word can still be typed and sent as meant. If a word
// is on offer, it's that one.
pub proof fn never_stuck(conversation: Conversation, word: Spelling) {
  require conversation.next_word() == word and not conversation.keyboard.dead.is_empty()

  spec rescue = conversation.keyboard.rescues[conversation.place()]
  claim conversation.allows(:send(rescue))
  claim shortlist(rescue, conversation.history, dictionary.words)[0].word == word

  autocorrect.outright_win_is_chosen(rescue, word, conversation.history, dictionary.words)
}

// Before any key has died there are no rescues, but a built-in word can be typed as it is.
pub proof fn never_stuck_on_whole_keyboard(conversation: Conversation, word: Spelling) {
  require conversation.next_word() == word and conversation.keyboard.dead.is_empty()
  require dictionary.words.has(word) and not word.is_empty()
  claim conversation.allows(:send(word))
  claim shortlist(word, conversation.history, dictionary.words)[0].word == word

  autocorrect.exact_word_is_kept(word, conversation.history, dictionary.words)
}
