// What's kept between visits. Corrections always come out the same, so a conversation is saved as
// just its seed and its moves.
import json { Json }

import ./conversation { Conversation, Move }
import ./stories { Contact, story_of }
import ./temper { Ending }

// Everyone's first try is on the same phone, so that friends can compare.
const first_seed = 2

// Each move is replayed by the rules that it was made under. The early ones are from before there
// were follow-ups, and the later ones from before keys wore out. Every move since is a current one.
pub data Attempt {
  seed: u32 = first_seed,
  early_moves: List<Move> = [],
  later_moves: List<Move> = [],
  current_moves: List<Move> = [],
}

pub Attempt is Json { early_moves as "moves" }

pub type Progress {
  pub last_opened: Contact = :sam,
  attempts: Map<Contact, Attempt> = Map(),
  pub readonly best_endings: Map<Contact, Ending> = Map(),
}

pub Progress is Json

pub fn Progress.new() -> Progress { Progress {} }

pub fn Progress.attempt_with(self, contact: Contact) -> Attempt {
  @attempts.get(contact) else Attempt {}
}

pub fn Progress.resume(self, contact: Contact) -> Conversation {
  // Whatever was saved, it's played out in this person's story.
  claim result.story == story_of(contact)

  // No move from before follow-ups is taken for one, or leaves a word on offer.
  spec saved = @attempt_with(contact)
  claim if saved.later_moves.is_empty() and saved.current_moves.is_empty() {
    result.follow_ups.is_empty() and result.offer() is none
  }

  // No move from before keys wore out costs you one.
  claim if saved.current_moves.is_empty() {
    every past in result.follow_ups { past.worn_out is none }
  }

  attempt = @attempt_with(contact)
  var conversation = Conversation(story_of(contact), attempt.seed)
  for move in attempt.early_moves { conversation.play_and_leave(move) }
  for move in attempt.later_moves { conversation.play(move, can_wear: false) }
  for move in attempt.current_moves { conversation.play(move) }

  conversation
}

// `shown` is the try that the player was looking at. If another tab has changed it since, the move
// would mean something else now, so it's refused.
pub fn Progress.record_move(edit self, contact: Contact, shown: Attempt, move: Move) -> Bool {
  claim result == (shown == old @attempt_with(contact))
  claim result or identical(self, old self)
  claim if result {
    @attempt_with(contact).seed == shown.seed
      and @attempt_with(contact).early_moves == shown.early_moves
      and @attempt_with(contact).later_moves == shown.later_moves
      and @attempt_with(contact).current_moves == shown.current_moves + [move]
  }

  claim every other: Contact {
    other == contact or @attempts.get(other) == old @attempts.get(other)
  }

  claim @best_endings == old @best_endings

  if @attempt_with(contact) != shown { return false }
  @attempts.get_or_insert(contact, Attempt {}).current_moves.push(move)
  true
}

// Only the try that the player was looking at is ever thrown away.
pub fn Progress.start_over(edit self, contact: Contact, shown: Attempt, seed: u32) {
  claim if shown == old @attempt_with(contact) {
    @attempt_with(contact) == Attempt { seed, early_moves: [], later_moves: [], current_moves: [] }
  } else {
    identical(self, old self)
  }

  claim every other: Contact {
    other == contact or @attempts.get(other) == old @attempts.get(other)
  }

  claim @best_endings == old @best_endings

  if @attempt_with(contact) == shown { @attempts[contact] = Attempt { seed } }
}

pub fn Progress.record_ending(edit self, contact: Contact, ending: Ending) {
  // A bad try never costs you a heart that you'd earned.
  spec before = old @best_endings.get(contact) else ending
  claim @best_endings.get(contact) is some(kept)
    and (kept == before or kept == ending)
    and kept.hearts == max(before.hearts, ending.hearts)

  // The two worst endings have no hearts, but you only stay blocked if every try ended that way.
  claim (@best_endings.get(contact) == :blocked) == (before == :blocked and ending == :blocked)
  claim every other: Contact {
    other == contact or @best_endings.get(other) == old @best_endings.get(other)
  }

  claim @attempts == old @attempts

  edit best = @best_endings.get_or_insert(contact, ending)
  if Int(ending) < Int(best) { best = ending }
}
