// The battery, and the peeks and hints that it pays for.
part of conversation

pub const full_battery = 5
pub const peek_drain = 1
pub const hint_drain = 2

pub type Battery = Int where 0 <= it <= full_battery

// The peek that has already been paid for at these keystrokes, if there is one.
pub fn Conversation.peek_at(self, typed: Spelling) -> Reading? {
  @peeks.first_where(peek => peek.typed == typed)
}

fn Conversation.buy_peek(edit self, typed: Spelling) {
  proved require @allows(:peek(typed))

  @battery -= peek_drain
  @peeks.push(@read(typed))
}

fn Conversation.buy_hint(edit self) {
  proved require @allows(:hint)

  @battery -= hint_drain
  @hint = @keyboard.rescues.get(@place())
}

// A peek shows the very ranking that `play` then sends.
pub proof fn peek_tells_the_truth(conversation: Conversation, typed: Spelling) {
  claim if conversation.peek_at(typed) is some(peek) {
    peek.typed == typed
      and peek.meant == conversation.next_word()
      and peek.ranking == shortlist(typed, conversation.history, dictionary.words)
  }
}
