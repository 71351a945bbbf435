// What's kept between visits. Corrections always come out the same, so a conversation is saved as
// just its seed and its moves.
import json { Json }

import ./conversation { Conversation, Move }
import ./stories { Contact, story_of }
import ./temper { Ending }

// Everyone's first try is on the same phone, so that friends can compare.
const first_seed = 2

pub data Attempt { seed: u32 = first_seed, moves: List<Move> = [] }

pub data Progress {
  last_opened: Contact = :sam,
  attempts: Map<Contact, Attempt> = Map(),
  best_endings: Map<Contact, Ending> = Map(),
}

pub Progress is Json

pub fn Progress.resume(self, contact: Contact) -> Conversation {
  attempt = @attempts.get(contact) else Attempt {}
  var conversation = Conversation(story_of(contact), attempt.seed)
  for move in attempt.moves { conversation.play(move) }

  conversation
}

pub fn Progress.record_move(edit self, contact: Contact, move: Move) {
  @attempts.get_or_insert(contact, Attempt {}).moves.push(move)
}

pub fn Progress.record_ending(edit self, contact: Contact, ending: Ending) {
  edit best = @best_endings.get_or_insert(contact, ending)
  if Int(ending) < Int(best) { best = ending }
}
