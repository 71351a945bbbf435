// What's kept between visits: your latest try with each person, and your best ending.
import json { Json }

import ./conversation { Attempt, Conversation, Move }
import ./stories { Contact, story_of }
import ./temper { Ending }

pub type Progress {
  pub last_opened: Contact = :sam,
  attempts: Map<Contact, Attempt> = Map(),
  pub readonly best_endings: Map<Contact, Ending> = Map(),
}

pub Progress is Json

pub fn Progress.new() -> Progress { Progress {} }

pub fn Progress.attempt_with(self, contact: Contact) -> Attempt {
  @attempts.get(contact) else Attempt {}
}

pub fn Progress.resume(self, contact: Contact) -> Conversation {
  // Whatever was saved, it's played out in this person's story.
  claim result.story == story_of(contact)
  claim identical(result, @attempt_with(contact).replay(story_of(contact)))

  @attempt_with(contact).replay(story_of(contact))
}

// `shown` is the try that the player was looking at. If another tab has changed it since, the move
// would mean something else now, so it's refused.
pub fn Progress.record_move(edit self, contact: Contact, shown: Attempt, move: Move) -> Bool {
  claim result == (shown == old @attempt_with(contact))
  claim result or identical(self, old self)
  claim if result { @attempt_with(contact) == shown.followed_by(move) }
  claim every other: Contact {
    other == contact or @attempts.get(other) == old @attempts.get(other)
  }

  claim @best_endings == old @best_endings

  if @attempt_with(contact) != shown { return false }
  @attempts[contact] = shown.followed_by(move)
  true
}

// Only the try that the player was looking at is ever thrown away.
pub fn Progress.start_over(edit self, contact: Contact, shown: Attempt, seed: u32) {
  claim if shown == old @attempt_with(contact) {
    @attempt_with(contact) == Attempt(seed)
  } else {
    identical(self, old self)
  }

  claim every other: Contact {
    other == contact or @attempts.get(other) == old @attempts.get(other)
  }

  claim @best_endings == old @best_endings

  if @attempt_with(contact) == shown { @attempts[contact] = Attempt(seed) }
}

pub fn Progress.record_ending(edit self, contact: Contact, ending: Ending) {
  // A bad try never costs you a heart that you'd earned.
  spec before = old @best_endings.get(contact) else ending
  claim @best_endings.get(contact) is some(kept)
    and (kept == before or kept == ending)
    and kept.hearts == max(before.hearts, ending.hearts)

  // The two worst endings have no hearts, but you only stay blocked if every try ended that way.
  claim (@best_endings.get(contact) == :blocked) == (before == :blocked and ending == :blocked)
  claim every other: Contact {
    other == contact or @best_endings.get(other) == old @best_endings.get(other)
  }

  claim @attempts == old @attempts

  edit best = @best_endings.get_or_insert(contact, ending)
  if Int(ending) < Int(best) { best = ending }
}
