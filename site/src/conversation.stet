// One attempt at an apology, played a word at a time.
import random

import ./autocorrect { Candidate, is_outright_win, shortlist }
import ./dictionary
import ./keyboard { Keyboard }
import ./keys { Key, Spelling }
import ./misspellings { can_type, is_on_working_keys, is_rescue }
import ./stories { Exchange, Story }

pub const full_battery = 5
pub const peek_drain = 1
pub const hint_drain = 2
pub const max_tries = 3

pub type Battery = Int where 0 <= it <= full_battery

// A peek shows what some keystrokes would become, and a hint gives away a winning misspelling.
// While a wrong word is on offer, what you send is a follow-up to it, unless you leave it.
pub type Move = send(Spelling) | peek(Spelling) | hint | leave

// What the phone made of some keystrokes. The ranking has the correction first.
pub data Reading { meant: Spelling, typed: Spelling, ranking: List<Candidate> }
  where ranking.size > 0

pub fn Reading.correction(self) -> Spelling { @ranking[0].word }

pub fn Reading.is_right(self) -> Bool { @correction() == @meant }

// Any word that went out. It was meant as the word at `place` in the apology, where the first is 0.
// An original has no stars, and each follow-up to it has one more.
pub data SentWord { place: Size, stars: Size, reading: Reading, worn_out: Key? = none }

pub fn SentWord.starred(self) -> Text { "*".repeat(@stars) + keys.written(@reading.correction()) }

pub type Conversation {
  pub readonly story: Story,
  pub readonly keyboard: Keyboard,
  pub readonly history: List<Spelling>,
  // The apology's words, as they arrived the first time.
  pub readonly originals: List<Reading> = [],
  pub readonly follow_ups: List<SentWord> = [],
  // How many of the originals are past following up. It stops at the first wrong one that isn't.
  pub readonly settled: Size = 0,
  // The keys that died as each message began.
  pub readonly casualties: List<List<Key>> = [],
  pub readonly battery: Battery = full_battery,
  // These two are about the next word, and start over when it's sent or left.
  pub readonly peeks: List<Reading> = [],
  pub readonly hint: Spelling? = none,
  luck: random.Rng,
}
  // The words that the keyboard protects are the story's, in order.
  claim @keyboard.needed == @story.exchanges.flat_map(exchange => exchange.meant)
  // Each original stands for the story's word in the same place.
  claim @originals.size <= @keyboard.needed.size
  claim every place, reading in @originals { reading.meant == @keyboard.needed[place] }
  // Only a wrong word is ever offered, and only while it has a try left and hasn't been put right.
  claim @settled == @originals.size
    or (@settled < @originals.size and not @originals[@settled].is_right())
  claim every past in @follow_ups {
    past.place < @settled
      or (past.place == @offer() and past.stars < max_tries and not past.reading.is_right())
  }
  // Each follow-up is one of at most three tries at a word that arrived wrong.
  claim every past in @follow_ups {
    past.place < @originals.size
      and not @originals[past.place].is_right()
      and past.reading.meant == @originals[past.place].meant
      and 1 <= past.stars <= max_tries
  }
  // They go through the words in order, and none comes after the one that put its word right.
  claim every later, next in @follow_ups {
    every past in @follow_ups[..later] {
      past.place < next.place
        or (past.place == next.place and past.stars < next.stars and not past.reading.is_right())
    }
  }
  // Their stars count the tries, so none is skipped.
  claim every later, next in @follow_ups {
    next.stars == 1 + @follow_ups[..later].count(past => past.place == next.place)
  }
  // Only a wrong third follow-up wears out a key. It's one that was pressed in the tries at that
  // word, and it stays dead.
  claim every past in @follow_ups {
    if past.worn_out is some(worn) {
      past.stars == 3
        and not past.reading.is_right()
        and @keyboard.dead.has(worn)
        and any tried in @follow_ups { tried.place == past.place and tried.reading.typed.has(worn) }
    }
  }
  // A peek or a hint is never left over from another word, history or keyboard.
  claim every peek in @peeks {
    peek.meant == @keyboard.needed.get(@place())
      and peek.ranking == shortlist(peek.typed, @history, dictionary.words)
  }
  claim if @hint is some(typed) {
    @keyboard.needed.get(@place()) is some(meant) and is_rescue(typed, meant, @keyboard.dead)
  }

// The seed decides which keys die.
pub fn Conversation.new(story: Story, seed: Int) -> Conversation {
  claim result.story == story and result.history == story.history and result.originals.is_empty()
  claim result.battery == full_battery and result.follow_ups.is_empty()

  var conversation = Conversation {
    story,
    keyboard: Keyboard(story.needed()),
    history: story.history,
    luck: random.new(seed),
  }

  conversation.spread_crack()
  conversation
}

// The place of the wrong word that's on offer. None is, until its whole message has gone out.
pub fn Conversation.offer(self) -> Size? {
  spec is_message_out = any index in 0..=@story.exchanges.size {
    @story.start_of(index) == @originals.size
  }

  claim (result is not none)
    == (is_message_out
      and any place in @settled..@originals.size { not @originals[place].is_right() })
  claim result is none or result == @settled

  if @settled < @originals.size and @story.is_between_messages(@originals.size) {
    @settled
  } else {
    none
  }
}

// The place in the apology of the word that you're trying to say.
fn Conversation.place(self) -> Size { @offer() else @originals.size }

// The typo that would have got you a word. It would be a free hint while you can follow that up.
pub fn Conversation.hindsight(self, word: SentWord) -> Spelling? {
  claim if result is some(typed) {
    word.place < @settled and is_rescue(typed, word.reading.meant, @keyboard.dead)
  }

  if word.reading.is_right() or word.place >= @settled { return none }
  @keyboard.rescue_for(word.reading.meant)
}

// Every word that has gone out, in order, so each message is followed by its follow-ups.
pub fn Conversation.outbox(self) -> List<SentWord> {
  var words = List<SentWord>(), message_start = 0
  for place, reading in @originals {
    words.push(SentWord { place, stars: 0, reading })
    if @story.is_between_messages(place + 1) {
      words += @follow_ups.filter(past => message_start <= past.place <= place)
      message_start = place + 1
    }
  }

  words
}

// How many times the word on offer has been followed up so far.
pub fn Conversation.tries_used(self) -> Size {
  claim result == @follow_ups.count(past => past.place == @settled)

  if @follow_ups.last() is some(latest) and latest.place == @settled { latest.stars } else { 0 }
}

// Whether this is the last try at the word on offer, and the conversation will go on after it.
pub fn Conversation.is_key_at_stake(self) -> Bool {
  place = @offer() else return false
  @tries_used() == max_tries - 1 and next_wrong(@originals, place + 1) < @keyboard.needed.size
}

// A number that goes up just when a word is sent or left.
pub fn Conversation.headway(self) -> Int { @originals.size + @follow_ups.size + @settled }

// The word that you're trying to say, or none once the apology is over.
pub fn Conversation.next_word(self) -> Spelling? {
  claim result == @story.exchanges.flat_map(exchange => exchange.meant).get(@place())
  claim if @offer() is some(place) { result == @originals[place].meant }
  claim (result is none) == (@settled == @keyboard.needed.size)

  // The last word ends a message, so the apology can't end with a wrong word that wasn't offered.
  proof stories.word_counts_add_up(@story.exchanges)
  @keyboard.needed.get(@place())
}

pub fn Conversation.allows(self, move: Move) -> Bool {
  // Anything on the working keys can be sent, even on a flat battery. Help is refused only if it
  // would be no use, or can't be paid for.
  claim result
    == (@next_word() is some(word) and match move {
      :send(typed) => typed.size > 0 and is_on_working_keys(typed, @keyboard.dead)
      :peek(typed) => typed.size > 0
        and is_on_working_keys(typed, @keyboard.dead)
        and @battery >= peek_drain
        and every peek in @peeks { peek.typed != typed }
      :hint =>
        not is_on_working_keys(word, @keyboard.dead) and @battery >= hint_drain and @hint is none
      :leave => @offer() is not none
    })

  meant = @next_word() else return false
  match move {
    :send(typed) => can_type(typed, @keyboard.dead)
    :peek(typed) =>
      can_type(typed, @keyboard.dead) and @battery >= peek_drain and @peek_at(typed) is none
    :hint =>
      meant.any(letter => @keyboard.dead.has(letter)) and @battery >= hint_drain and @hint is none
    :leave => @offer() is not none
  }
}

// The peek that has already been paid for at these keystrokes, if there is one.
pub fn Conversation.peek_at(self, typed: Spelling) -> Reading? {
  @peeks.first_where(peek => peek.typed == typed)
}

// Every keystroke that has been sent to follow up the word at `place`, in order.
spec fn Conversation.pressed_for(self, place: Size) -> [Key] {
  @follow_ups.filter(past => past.place == place).flat_map(past => past.reading.typed)
}

// `can_wear` is false for a move that was made before keys wore out.
pub fn Conversation.play(edit self, move: Move, can_wear: Bool = true) {
  spec is_allowed = old @allows(move)
  claim is_allowed or identical(self, old self)

  // The apology stays the same, and no dead key comes back to life.
  claim @story == old @story
  claim every victim in old @keyboard.dead { @keyboard.dead.has(victim) }

  // Nothing is ever unsent.
  claim @originals.size >= old @originals.size
    and @originals[..old @originals.size] == old @originals
  claim @follow_ups.size >= old @follow_ups.size
    and @follow_ups[..old @follow_ups.size] == old @follow_ups

  // The correction goes out whether or not it's right, and depends only on the keystrokes and
  // the history. It's a follow-up just if a word was on offer. No other move sends a word or
  // changes the history.
  spec offered = old @offer()
  claim match move {
    :send(typed) if is_allowed => {
      reading = if offered is none { @originals.last() } else { @follow_ups.last()?.reading }
      @originals.size == old @originals.size + (if offered is none { 1 } else { 0 })
        and @follow_ups.size == old @follow_ups.size + (if offered is none { 0 } else { 1 })
        and reading is some(went)
        and went.meant == old @next_word()
        and went.typed == typed
        and went.ranking == shortlist(typed, old @history, dictionary.words)
        and went.correction() == went.ranking[0].word
        and @history == [went.correction()] + old @history
    }
    else =>
      @originals == old @originals and @follow_ups == old @follow_ups and @history == old @history
  }

  // Nobody who finds a winning typo has a wrong word sent for them.
  claim if move is :send(typed) and is_allowed and old @next_word() is some(meant) {
    if is_outright_win(typed, meant, dictionary.words) { @history[0] == meant }
  }

  // A follow-up is for the word on offer, and has one more star than the last try at it.
  claim if move is :send(_) and is_allowed and offered is some(place) {
    @follow_ups[old @follow_ups.size].place == place
      and @follow_ups[old @follow_ups.size].stars == old @tries_used() + 1
  }

  // A word stays on offer until it's left, put right or tried a third time. It never comes back,
  // and no other wrong word is passed over.
  claim @settled >= old @settled
  claim if offered is some(place) {
    is_done = is_allowed and match move {
      :send(_) => old @tries_used() == 2 or @history[0] == old @next_word()
      :leave => true
      else => false
    }

    if is_done { @settled > place } else { @offer() == place }
  }

  claim every place in old @settled..@settled { place == offered or @originals[place].is_right() }

  // A wrong third follow-up wears out the key that its three tries have worn most, of those that
  // can be spared, unless it ends the conversation. No other move wears one out.
  claim if @follow_ups.get(old @follow_ups.size) is some(latest) {
    if can_wear
        and latest.stars == 3
        and not latest.reading.is_right()
        and @next_word() is not none {
      (old @keyboard).is_next_to_wear(latest.worn_out, @pressed_for(latest.place))
    } else {
      latest.worn_out is none
    }
  }

  // A key is said to be at stake before every third try that doesn't end the conversation, and
  // before no other word. You never lose one without that warning.
  claim if move is :send(_) and is_allowed {
    old @is_key_at_stake()
      == (offered is not none and old @tries_used() == 2 and @next_word() is not none)
  }

  claim if @follow_ups.get(old @follow_ups.size)?.worn_out is not none { old @is_key_at_stake() }

  // A worn-out key dies at once. The only others to die are listed with the message that's
  // beginning, so none does while a word is on offer.
  claim @keyboard.dead
    == old @keyboard.dead
      + @follow_ups[old @follow_ups.size..].filter_map(past => past.worn_out)
      + @casualties[old @casualties.size..].flat_map(lost => lost)
  claim if @offer() is not none { @casualties == old @casualties }

  // Every word that's sent or left makes headway, and nothing else does.
  claim if is_allowed and move is :send(_) | :leave {
    @headway() > old @headway()
  } else {
    @headway() == old @headway()
  }

  // You get the help that you pay for, and sending or leaving is free.
  claim if is_allowed {
    match move {
      :send(_) | :leave => @battery == old @battery and @peeks.is_empty() and @hint is none
      :peek(typed) => @battery == old @battery - peek_drain and @peek_at(typed) is not none
      :hint => @battery == old @battery - hint_drain and @hint is not none
    }
  }

  // Asking for help never costs you a key, or any help that you've already paid for.
  claim if move is :peek(_) | :hint {
    @keyboard.dead == old @keyboard.dead
      and (old @hint is none or @hint == old @hint)
      and every peek in old @peeks { @peek_at(peek.typed) is not none }
  }

  if not @allows(move) { return }
  match move {
    :send(typed) => @send(typed, can_wear)
    :peek(typed) => {
      @battery -= peek_drain
      @peeks.push(@read(typed))
    }
    :hint => {
      @battery -= hint_drain
      @hint = @keyboard.rescues.get(@place())
    }
    :leave => @leave()
  }
}

// Plays a move as it went before there were follow-ups, when every wrong word was left.
pub fn Conversation.play_and_leave(edit self, move: Move) {
  claim @story == old @story and @offer() is none
  claim if old @offer() is none { @follow_ups == old @follow_ups }

  @play(move, can_wear: false)
  while @offer() is not none { @play(:leave) }
}

// A peek shows the very ranking that `play` then sends.
pub proof fn peek_tells_the_truth(conversation: Conversation, typed: Spelling) {
  claim if conversation.peek_at(typed) is some(peek) {
    peek.typed == typed
      and peek.meant == conversation.next_word()
      and peek.ranking == shortlist(typed, conversation.history, dictionary.words)
  }
}

// While any key is dead, every word of every message has a misspelling that wins outright.
pub proof fn apology_is_protected(conversation: Conversation, exchange: Exchange, word: Spelling) {
  require conversation.story.exchanges.has(exchange) and exchange.meant.has(word)

  spec dead = conversation.keyboard.dead
  claim dead.is_empty()
    or any typed in conversation.keyboard.rescues { is_rescue(typed, word, dead) }
}

// However badly it has gone so far, the next word can still be typed and sent as meant. If a word
// is on offer, it's that one.
pub proof fn never_stuck(conversation: Conversation, word: Spelling) {
  require conversation.next_word() == word and not conversation.keyboard.dead.is_empty()

  spec rescue = conversation.keyboard.rescues[conversation.place()]
  claim conversation.allows(:send(rescue))
  claim shortlist(rescue, conversation.history, dictionary.words)[0].word == word

  autocorrect.outright_win_is_chosen(rescue, word, conversation.history, dictionary.words)
}

// Before any key has died there are no rescues, but a built-in word can be typed as it is.
pub proof fn never_stuck_on_whole_keyboard(conversation: Conversation, word: Spelling) {
  require conversation.next_word() == word and conversation.keyboard.dead.is_empty()
  require dictionary.words.has(word) and not word.is_empty()
  claim conversation.allows(:send(word))
  claim shortlist(word, conversation.history, dictionary.words)[0].word == word

  autocorrect.exact_word_is_kept(word, conversation.history, dictionary.words)
}

fn Conversation.read(self, typed: Spelling) -> Reading {
  Reading {
    meant: @keyboard.needed[@place()],
    typed,
    ranking: shortlist(typed, @history, dictionary.words),
  }
}

fn Conversation.send(edit self, typed: Spelling, can_wear: Bool) {
  reading = @read(typed)
  (@peeks, @hint) = ([], none)
  @history.insert(0, reading.correction())
  if @offer() is some(place) {
    @follow_up(place, reading, can_wear)
  } else {
    @originals.push(reading)
    @settled = next_wrong(@originals, @settled)
  }

  @spread_crack()
}

// The last miss at a word wears out a key, if there's anything left to type.
fn Conversation.follow_up(edit self, place: Size, reading: Reading, can_wear: Bool) {
  proved require @offer() == place and reading.meant == @originals[place].meant
  proved require @peeks.is_empty() and @hint is none
  spec tries = old @tries_used() + 1
  spec made = old @follow_ups.size
  claim identical(self, Conversation {
    ..old self,
    keyboard: @keyboard,
    follow_ups: @follow_ups,
    settled: @settled,
  })

  claim @settled
    == if reading.is_right() or tries == 3 { next_wrong(@originals, place + 1) } else { place }
  claim @follow_ups
    == old @follow_ups
      + [SentWord { place, stars: tries, reading, worn_out: @follow_ups[made].worn_out }]
  claim @keyboard.dead == old @keyboard.dead + @follow_ups[made..].filter_map(past => past.worn_out)
  claim if can_wear and tries == 3 and not reading.is_right() and @settled < @keyboard.needed.size {
    (old @keyboard).is_next_to_wear(@follow_ups[made].worn_out, @pressed_for(place))
  } else {
    @follow_ups[made].worn_out is none
  }

  stars = @tries_used() + 1
  if reading.is_right() or stars == max_tries { @settled = next_wrong(@originals, place + 1) }
  is_last_miss = stars == max_tries and not reading.is_right()
  worn_out = if can_wear and is_last_miss and @settled < @keyboard.needed.size {
    @keyboard.wear_out(keystrokes(@follow_ups, place) + reading.typed)
  } else {
    none
  }

  @follow_ups.push(SentWord { place, stars, reading, worn_out })
}

fn Conversation.leave(edit self) {
  @settled = next_wrong(@originals, @settled + 1)
  (@peeks, @hint) = ([], none)
  @spread_crack()
}

// The keys that were pressed in the tries so far at the word at `place`.
fn keystrokes(follow_ups: [SentWord], place: Size) -> List<Key> {
  claim every used in result {
    any past in follow_ups { past.place == place and past.reading.typed.has(used) }
  }

  follow_ups.filter(past => past.place == place).flat_map(past => past.reading.typed)
}

// The place of the first wrong word from `start` on, or the end if there's none.
fn next_wrong(originals: [Reading], start: Size) -> Size {
  claim min(start, originals.size) <= result <= originals.size
  claim result == originals.size or not originals[result].is_right()
  claim every place in start..result { originals[place].is_right() }

  for place in start..originals.size {
    if not originals[place].is_right() { return place }
  }

  originals.size
}

// Keys die as each message begins. The more that it needs a letter, the likelier that is to go.
fn Conversation.spread_crack(edit self) {
  proved require @hint is none  // A hint might use a key that's about to die.
  claim identical(self, Conversation {
    ..old self,
    keyboard: @keyboard,
    casualties: @casualties,
    luck: @luck,
  })

  claim @keyboard.dead
    == old @keyboard.dead + @casualties[old @casualties.size..].flat_map(lost => lost)
  claim if @offer() is not none { @casualties == old @casualties }

  index = @story.exchange_at(@originals.size) else return
  if @story.start_of(index) != @originals.size or @offer() is not none { return }
  exchange = @story.exchanges[index]
  var victims = exchange.meant.flat_map(word => word)
  @luck.shuffle(edit victims)
  already_dead = @keyboard.dead.size
  @keyboard.crack(victims, exchange.deaths)
  @casualties.push(@keyboard.dead[already_dead..])
}
