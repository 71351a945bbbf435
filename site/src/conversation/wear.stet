// Worn-out keys. If the last try at a word is wrong too, it can cost you a key that you pressed.
part of conversation

// Whether a miss now can cost a key: it's the last try at the word on offer, and the conversation
// will go on after it. Both `play` and the composer's warning go by this.
pub fn Conversation.is_key_at_stake(self) -> Bool {
  place = @offer() else return false
  @tries_used() == max_tries - 1 and next_wrong(@originals, place + 1) < @keyboard.needed.size
}

// Wears out a key for the miss that has just been sent, if one can be spared.
fn Conversation.wear_out_key(edit self) {
  proved require @follow_ups.last() is some(miss)
    and miss.stars == 3
    and not miss.reading.is_right()
    and miss.worn_out is none
  proved require @hint is none  // A hint might use the key.
  spec last = old @follow_ups.size - 1
  claim identical(self, Conversation { ..old self, keyboard: @keyboard, follow_ups: @follow_ups })
  claim @follow_ups
    == old @follow_ups[..last]
      + [SentWord { ..old @follow_ups[last], worn_out: @follow_ups[last].worn_out }]
  claim @keyboard.dead == old @keyboard.dead + @follow_ups[last..].filter_map(past => past.worn_out)
  claim (old @keyboard).is_next_to_wear(
    @follow_ups[last].worn_out,
    @pressed_for(@follow_ups[last].place),
  )

  latest = @follow_ups.size - 1
  pressed = keystrokes(@follow_ups, @follow_ups[latest].place)
  @follow_ups[latest].worn_out = @keyboard.wear_out(pressed)

  // Noting the key on the latest try leaves the keystrokes of all three as they were.
  prove @follow_ups[..latest] == old @follow_ups[..latest]
  prove @follow_ups == @follow_ups[..latest] + [@follow_ups[latest]]
  prove old @follow_ups == @follow_ups[..latest] + [old @follow_ups[latest]]
  prove pressed == @pressed_for(@follow_ups[latest].place)
}

// The keys that were pressed in the tries so far at the word at `place`.
fn keystrokes(follow_ups: [SentWord], place: Size) -> List<Key> {
  claim every used in result {
    any past in follow_ups { past.place == place and past.reading.typed.has(used) }
  }

  follow_ups.filter(past => past.place == place).flat_map(past => past.reading.typed)
}

// Every keystroke that has been sent to follow up the word at `place`, in order.
spec fn Conversation.pressed_for(self, place: Size) -> [Key] {
  @follow_ups.filter(past => past.place == place).flat_map(past => past.reading.typed)
}

// A wrong third follow-up wears out the key that its three tries have worn most, of those that can
// be spared, unless it ends the conversation. No other move wears one out.
pub proof fn last_miss_wears_out_key(before: Conversation, move: Move) {
  spec after = before.played(move, :with_wear)
  claim if after.follow_ups.get(before.follow_ups.size) is some(latest) {
    if latest.stars == 3 and not latest.reading.is_right() and after.next_word() is not none {
      before.keyboard.is_next_to_wear(latest.worn_out, after.pressed_for(latest.place))
    } else {
      latest.worn_out is none
    }
  }
}

// A key is said to be at stake before every third try that doesn't end the conversation, and before
// no other word. You never lose one without that warning.
pub proof fn wear_is_warned_of(before: Conversation, move: Move, rules: Rules) {
  spec after = before.played(move, rules)
  claim if move is :send(_) and before.allows(move) {
    before.is_key_at_stake()
      == (before.offer() is not none and before.tries_used() == 2 and after.next_word() is not none)
  }

  claim if after.follow_ups.get(before.follow_ups.size)?.worn_out is not none {
    before.is_key_at_stake()
  }
}
