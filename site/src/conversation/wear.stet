// Worn-out keys. If the last try at a word is wrong too, it can cost you a key that you pressed.
part of conversation

// Whether this is the last try at the word on offer, and the conversation will go on after it.
pub fn Conversation.is_key_at_stake(self) -> Bool {
  place = @offer() else return false
  @tries_used() == max_tries - 1 and next_wrong(@originals, place + 1) < @keyboard.needed.size
}

// The keys that were pressed in the tries so far at the word at `place`.
fn keystrokes(follow_ups: [SentWord], place: Size) -> List<Key> {
  claim every used in result {
    any past in follow_ups { past.place == place and past.reading.typed.has(used) }
  }

  follow_ups.filter(past => past.place == place).flat_map(past => past.reading.typed)
}

// Every keystroke that has been sent to follow up the word at `place`, in order.
spec fn Conversation.pressed_for(self, place: Size) -> [Key] {
  @follow_ups.filter(past => past.place == place).flat_map(past => past.reading.typed)
}
