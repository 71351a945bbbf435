// Follow-ups. Once a message is out, each of its wrong words is offered in turn, to be tried again
// or left.
part of conversation

// The claims spell out 3 tries, or 2 before the last, on purpose. That pins the number: a slip here
// fails their proofs, where claims that used this name would change along with it.
pub const max_tries = 3

// The place of the wrong word that's on offer. None is, until its whole message has gone out.
pub fn Conversation.offer(self) -> Size? {
  spec is_message_out = any index in 0..=@story.exchanges.size {
    @story.start_of(index) == @originals.size
  }

  claim (result is not none)
    == (is_message_out
      and any place in @settled..@originals.size { not @originals[place].is_right() })
  claim result is none or result == @settled

  if @settled < @originals.size and @story.is_between_messages(@originals.size) {
    @settled
  } else {
    none
  }
}

// How many times the word on offer has been followed up so far.
pub fn Conversation.tries_used(self) -> Size {
  claim result == @follow_ups.count(past => past.place == @settled)

  if @follow_ups.last() is some(latest) and latest.place == @settled { latest.stars } else { 0 }
}

fn Conversation.follow_up(edit self, place: Size, reading: Reading) {
  proved require @offer() == place and reading.meant == @originals[place].meant
  proved require @peeks.is_empty() and @hint is none
  spec tries = old @tries_used() + 1
  claim identical(self, Conversation { ..old self, follow_ups: @follow_ups, settled: @settled })
  claim @settled
    == if reading.is_right() or tries == 3 { next_wrong(@originals, place + 1) } else { place }
  claim @follow_ups == old @follow_ups + [SentWord { place, stars: tries, reading, worn_out: none }]

  stars = @tries_used() + 1
  if reading.is_right() or stars == max_tries { @settled = next_wrong(@originals, place + 1) }
  @follow_ups.push(SentWord { place, stars, reading })
}

fn Conversation.leave(edit self) {
  @settled = next_wrong(@originals, @settled + 1)
  (@peeks, @hint) = ([], none)
}

// The place of the first wrong word from `start` on, or the end if there's none.
fn next_wrong(originals: [Reading], start: Size) -> Size {
  claim min(start, originals.size) <= result <= originals.size
  claim result == originals.size or not originals[result].is_right()
  claim every place in start..result { originals[place].is_right() }

  for place in start..originals.size {
    if not originals[place].is_right() { return place }
  }

  originals.size
}

// The typo that would have got you a word. It would be a free hint while you can follow that up.
pub fn Conversation.hindsight(self, word: SentWord) -> Spelling? {
  claim if result is some(typed) {
    word.place < @settled and is_rescue(typed, word.reading.meant, @keyboard.dead)
  }

  if word.reading.is_right() or word.place >= @settled { return none }
  @keyboard.rescue_for(word.reading.meant)
}

pub proof fn offers_come_in_order(before: Conversation, move: Move, rules: Rules) {
  spec after = before.played(move, rules)

  spec offered = before.offer()

  // A follow-up is for the word on offer, and has one more star than the last try at it.
  claim if move is :send(_) and before.allows(move) and offered is some(place) {
    after.follow_ups[before.follow_ups.size].place == place
      and after.follow_ups[before.follow_ups.size].stars == before.tries_used() + 1
  }

  // A word stays on offer until it's left, put right or tried a third time.
  claim if offered is some(place) {
    is_done = before.allows(move) and match move {
      :send(_) => before.tries_used() == 2 or after.history[0] == before.next_word()
      :leave => true
      else => false
    }

    if is_done { after.settled > place } else { after.offer() == place }
  }

  // It never comes back, and no other wrong word is passed over.
  claim after.settled >= before.settled
  claim every place in before.settled..after.settled {
    place == offered or after.originals[place].is_right()
  }
}
