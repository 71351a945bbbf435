// What's kept between visits. Corrections always come out the same, so a conversation is saved as
// just its seed and its moves.
import json { Json }

import ./conversation { Conversation, Move }
import ./stories { Contact, story_of }
import ./temper { Ending }

// Everyone's first try is on the same phone, so that friends can compare.
const first_seed = 2

pub data Attempt { seed: u32 = first_seed, moves: List<Move> = [] }

pub data Progress {
  last_opened: Contact = :sam,
  attempts: Map<Contact, Attempt> = Map(),
  best_endings: Map<Contact, Ending> = Map(),
}

pub Progress is Json

pub fn Progress.resume(self, contact: Contact) -> Conversation {
  // Whatever was saved, it's played out in this person's story.
  claim result.story == story_of(contact)

  attempt = @attempts.get(contact) else Attempt {}
  var conversation = Conversation(story_of(contact), attempt.seed)
  for move in attempt.moves { conversation.play(move) }

  conversation
}

pub fn Progress.record_move(edit self, contact: Contact, move: Move) {
  spec before = old @attempts.get(contact) else Attempt {}
  claim @attempts.get(contact) is some(attempt)
    and attempt.seed == before.seed
    and attempt.moves == before.moves + [move]
  claim every other: Contact {
    other == contact or @attempts.get(other) == old @attempts.get(other)
  }

  claim @best_endings == old @best_endings

  @attempts.get_or_insert(contact, Attempt {}).moves.push(move)
}

pub fn Progress.record_ending(edit self, contact: Contact, ending: Ending) {
  // A bad try never costs you a heart that you'd earned.
  spec before = old @best_endings.get(contact) else ending
  claim @best_endings.get(contact) is some(kept)
    and (kept == before or kept == ending)
    and kept.hearts == max(before.hearts, ending.hearts)
  claim every other: Contact {
    other == contact or @best_endings.get(other) == old @best_endings.get(other)
  }

  claim @attempts == old @attempts

  edit best = @best_endings.get_or_insert(contact, ending)
  if Int(ending) < Int(best) { best = ending }
}
