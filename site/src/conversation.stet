// One attempt at an apology, played a word at a time. This file has what a conversation holds, the
// claims that always hold of it, and the order of a move's steps. Each rule is in one of the parts.
import json { Json }
import random

import ./autocorrect { Candidate, is_outright_win, shortlist }
import ./dictionary
import ./keyboard { Keyboard }
import ./keys { Key, Spelling }
import ./misspellings { can_type, is_on_working_keys, is_rescue }
import ./stories { Exchange, Story }

part conversation/sending
part conversation/follow_ups
part conversation/dead_keys
part conversation/wear
part conversation/battery
part conversation/versions

// A peek shows what some keystrokes would become, and a hint gives away a winning misspelling.
// While a wrong word is on offer, what you send is a follow-up to it, unless you leave it.
pub type Move = send(Spelling) | peek(Spelling) | hint | leave

// What the phone made of some keystrokes. The ranking has the correction first.
pub data Reading { meant: Spelling, typed: Spelling, ranking: List<Candidate> }
  where ranking.size > 0

pub fn Reading.correction(self) -> Spelling { @ranking[0].word }

pub fn Reading.is_right(self) -> Bool { @correction() == @meant }

// Any word that went out. It was meant as the word at `place` in the apology, where the first is 0.
// An original has no stars, and each follow-up to it has one more.
pub data SentWord { place: Size, stars: Size, reading: Reading, worn_out: Key? = none }

pub fn SentWord.starred(self) -> Text { "*".repeat(@stars) + keys.written(@reading.correction()) }

pub type Conversation {
  pub readonly story: Story,
  pub readonly keyboard: Keyboard,
  pub readonly history: List<Spelling>,
  // The apology's words, as they arrived the first time.
  pub readonly originals: List<Reading> = [],
  pub readonly follow_ups: List<SentWord> = [],
  // How many of the originals are past following up. It stops at the first wrong one that isn't.
  pub readonly settled: Size = 0,
  // The keys that died as each message began.
  pub readonly casualties: List<List<Key>> = [],
  pub readonly battery: Battery = full_battery,
  // These two are about the next word, and start over when it's sent or left.
  pub readonly peeks: List<Reading> = [],
  pub readonly hint: Spelling? = none,
  // How many times a word has been sent or left. No rule reads this: it's for the thread, which
  // scrolls to its end whenever it changes.
  pub readonly turns: Int = 0,
  luck: random.Rng,
}
  // The words that the keyboard protects are the story's, in order.
  claim @keyboard.needed == @story.exchanges.flat_map(exchange => exchange.meant)
  // Each original stands for the story's word in the same place.
  claim @originals.size <= @keyboard.needed.size
  claim every place, reading in @originals { reading.meant == @keyboard.needed[place] }
  // Only a wrong word is ever offered, and only while it has a try left and hasn't been put right.
  claim @settled == @originals.size
    or (@settled < @originals.size and not @originals[@settled].is_right())
  claim every past in @follow_ups {
    past.place < @settled
      or (past.place == @offer() and past.stars < 3 and not past.reading.is_right())
  }
  // Each follow-up is one of at most three tries at a word that arrived wrong.
  claim every past in @follow_ups {
    past.place < @originals.size
      and not @originals[past.place].is_right()
      and past.reading.meant == @originals[past.place].meant
      and 1 <= past.stars <= 3
  }
  // They go through the words in order, and none comes after the one that put its word right.
  claim every later, next in @follow_ups {
    every past in @follow_ups[..later] {
      past.place < next.place
        or (past.place == next.place and past.stars < next.stars and not past.reading.is_right())
    }
  }
  // Their stars count the tries, so none is skipped.
  claim every later, next in @follow_ups {
    next.stars == 1 + @follow_ups[..later].count(past => past.place == next.place)
  }
  // Only a wrong third follow-up wears out a key. It's one that was pressed in the tries at that
  // word, and it stays dead.
  claim every past in @follow_ups {
    if past.worn_out is some(worn) {
      past.stars == 3
        and not past.reading.is_right()
        and @keyboard.dead.has(worn)
        and any tried in @follow_ups { tried.place == past.place and tried.reading.typed.has(worn) }
    }
  }
  // A peek or a hint is never left over from another word, history or keyboard.
  claim every peek in @peeks {
    peek.meant == @keyboard.needed.get(@place())
      and peek.ranking == shortlist(peek.typed, @history, dictionary.words)
  }
  claim if @hint is some(typed) {
    @keyboard.needed.get(@place()) is some(meant) and is_rescue(typed, meant, @keyboard.dead)
  }

// The seed decides which keys die.
pub fn Conversation.new(story: Story, seed: Int) -> Conversation {
  claim result.story == story and result.history == story.history and result.originals.is_empty()
  claim result.battery == full_battery and result.follow_ups.is_empty()

  var conversation = Conversation {
    story,
    keyboard: Keyboard(story.needed()),
    history: story.history,
    luck: random.new(seed),
  }

  if conversation.opening() is some(exchange) { conversation.spread_crack(exchange) }
  conversation
}

// The place in the apology of the word that you're trying to say.
fn Conversation.place(self) -> Size { @offer() else @originals.size }

// The word that you're trying to say, or none once the apology is over.
pub fn Conversation.next_word(self) -> Spelling? {
  claim result == @story.exchanges.flat_map(exchange => exchange.meant).get(@place())
  claim if @offer() is some(place) { result == @originals[place].meant }
  claim (result is none) == (@settled == @keyboard.needed.size)

  // The last word ends a message, so the apology can't end with a wrong word that wasn't offered.
  proof stories.word_counts_add_up(@story.exchanges)
  @keyboard.needed.get(@place())
}

pub fn Conversation.allows(self, move: Move) -> Bool {
  // Anything on the working keys can be sent, even on a flat battery. Help is refused only if it
  // would be no use, or can't be paid for.
  claim result
    == (@next_word() is some(word) and match move {
      :send(typed) => typed.size > 0 and is_on_working_keys(typed, @keyboard.dead)
      :peek(typed) => typed.size > 0
        and is_on_working_keys(typed, @keyboard.dead)
        and @battery >= peek_drain
        and every peek in @peeks { peek.typed != typed }
      :hint =>
        not is_on_working_keys(word, @keyboard.dead) and @battery >= hint_drain and @hint is none
      :leave => @offer() is not none
    })

  meant = @next_word() else return false
  match move {
    :send(typed) => can_type(typed, @keyboard.dead)
    :peek(typed) =>
      can_type(typed, @keyboard.dead) and @battery >= peek_drain and @peek_at(typed) is none
    :hint =>
      meant.any(letter => @keyboard.dead.has(letter)) and @battery >= hint_drain and @hint is none
    :leave => @offer() is not none
  }
}

// Makes a move, unless it isn't allowed. Each part ends with its own claims about what that does.
pub fn Conversation.play(edit self, move: Move) {
  if not @allows(move) { return }
  match move {
    :send(typed) => {
      reading = @read(typed)
      is_costly_miss = @is_key_at_stake() and not reading.is_right()
      @send(reading)
      if is_costly_miss { @wear_out_key() }
      @end_turn()
    }
    :leave => {
      @leave()
      @end_turn()
    }
    :peek(typed) => @buy_peek(typed)
    :hint => @buy_hint()
  }
}

fn Conversation.end_turn(edit self) {
  proved require @hint is none

  @turns += 1
  if @opening() is some(exchange) { @spread_crack(exchange) }
}

pub proof fn move_is_at_most_one_turn(before: Conversation, move: Move, rules: Rules) {
  spec after = before.played(move, rules)

  // A move that's refused changes nothing, and none changes the apology.
  claim before.allows(move) or identical(after, before)
  claim after.story == before.story

  // Every word that's sent or left is a turn, and nothing else is.
  claim after.turns
    == before.turns + (if before.allows(move) and move is :send(_) | :leave { 1 } else { 0 })
}
