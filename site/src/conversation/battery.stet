// The battery, and the peeks and hints that it pays for.
part of conversation

pub const full_battery = 5
pub const peek_drain = 1
pub const hint_drain = 2

pub type Battery = Int where 0 <= it <= full_battery

// The peek that has already been paid for at these keystrokes, if there is one.
pub fn Conversation.peek_at(self, typed: Spelling) -> Reading? {
  @peeks.first_where(peek => peek.typed == typed)
}

fn Conversation.buy_peek(edit self, typed: Spelling) {
  proved require @allows(:peek(typed))

  @battery -= peek_drain
  @peeks.push(@read(typed))
}

fn Conversation.buy_hint(edit self) {
  proved require @allows(:hint)

  @battery -= hint_drain
  @hint = @keyboard.rescues.get(@place())
}

pub proof fn only_help_uses_battery(before: Conversation, move: Move, rules: Rules) {
  spec after = before.played(move, rules)

  // You get the help that you pay for, and sending or leaving is free.
  claim if before.allows(move) {
    match move {
      :send(_) | :leave =>
        after.battery == before.battery and after.peeks.is_empty() and after.hint is none
      :peek(typed) =>
        after.battery == before.battery - peek_drain and after.peek_at(typed) is not none
      :hint => after.battery == before.battery - hint_drain and after.hint is not none
    }
  }

  // Asking for help never costs you a key, or any help that you've already paid for.
  claim if move is :peek(_) | :hint {
    after.keyboard.dead == before.keyboard.dead
      and (before.hint is none or after.hint == before.hint)
      and every peek in before.peeks { after.peek_at(peek.typed) is not none }
  }
}

// A peek shows the very ranking that `play` then sends.
pub proof fn peek_tells_the_truth(conversation: Conversation, typed: Spelling) {
  claim if conversation.peek_at(typed) is some(peek) {
    peek.typed == typed
      and peek.meant == conversation.next_word()
      and peek.ranking == shortlist(typed, conversation.history, dictionary.words)
  }
}
