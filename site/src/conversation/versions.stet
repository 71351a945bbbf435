// The three versions of the rules. Corrections always come out the same, so a conversation is saved
// as just its seed and its moves, and each move is replayed by the rules that it was made under.
// Otherwise the same keystrokes would now be taken for a follow-up, or cost a key.
part of conversation

// Everyone's first try is on the same phone, so that friends can compare.
const first_seed = 2

// One conversation can span all three versions, in this order.
pub data Attempt {
  seed: u32 = first_seed,
  // At first, a wrong word couldn't be followed up.
  moves_without_follow_ups: List<Move> = [],
  // Then it could, but no key wore out.
  moves_without_wear: List<Move> = [],
  // Then a last miss could wear one out. These are the rules of `play`.
  moves_with_wear: List<Move> = [],
}

// These are the names in people's browsers, so they can never change.
pub Attempt is Json {
  moves_without_follow_ups as "moves"
  moves_without_wear as "later_moves"
  moves_with_wear as "current_moves"
}

pub fn Attempt.new(seed: u32) -> Attempt {
  claim result.seed == seed and result.moves_without_follow_ups.is_empty()
  claim result.moves_without_wear.is_empty() and result.moves_with_wear.is_empty()

  Attempt { seed }
}

// The same attempt, with one more move that was made by today's rules.
pub fn Attempt.followed_by(take self, move: Move) -> Attempt {
  claim result.seed == @seed
    and result.moves_without_follow_ups == @moves_without_follow_ups
    and result.moves_without_wear == @moves_without_wear
    and result.moves_with_wear == @moves_with_wear + [move]

  Attempt { ..self, moves_with_wear: @moves_with_wear + [move] }
}

pub fn Attempt.replay(self, story: Story) -> Conversation {
  claim result.story == story

  // No move from before follow-ups is taken for one, or leaves a word on offer.
  claim if @moves_without_wear.is_empty() and @moves_with_wear.is_empty() {
    result.follow_ups.is_empty() and result.offer() is none
  }

  // No move from before keys wore out costs you one.
  claim if @moves_with_wear.is_empty() {
    every past in result.follow_ups { past.worn_out is none }
  }

  var conversation = Conversation(story, @seed)
  for move in @moves_without_follow_ups { conversation.play_without_follow_ups(move) }
  for move in @moves_without_wear { conversation.play_without_wear(move) }
  for move in @moves_with_wear { conversation.play(move) }

  conversation
}

// It's as if every wrong word was left as soon as it was offered.
fn Conversation.play_without_follow_ups(edit self, move: Move) {
  claim @story == old @story and @offer() is none
  claim if old @offer() is none { @follow_ups == old @follow_ups }

  @play_without_wear(move)
  while @offer() is not none { @play(:leave) }
}

// A word is sent as in `play`, but for the step that wears out a key.
pub fn Conversation.play_without_wear(edit self, move: Move) {
  if move is :send(typed) and @allows(move) {
    @send(@read(typed))
    @end_turn()
  } else {
    @play(move)
  }
}

// What the other parts prove of a move, they prove under both of these, so it holds in an old save
// too. The first version needs no case, since it only strings such moves together.
type Rules = without_wear | with_wear

// A claim can't call a function that edits, so this makes the move for it, on a copy.
fn Conversation.played(self, move: Move, rules: Rules) -> Conversation {
  var after = copy self
  match rules {
    :without_wear => after.play_without_wear(move)
    :with_wear => after.play(move)
  }

  after
}

pub proof fn older_move_wears_nothing_out(before: Conversation, move: Move) {
  spec after = before.played(move, :without_wear)
  claim after.follow_ups.get(before.follow_ups.size)?.worn_out is none
}
