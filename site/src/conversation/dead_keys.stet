// The keys that die as each message begins. `keyboard` decides which of them can be spared.
part of conversation

// The exchange whose message is about to begin, if one is. That's only between messages, once no
// word of the last one is on offer.
fn Conversation.opening(self) -> Exchange? {
  claim if result is not none { @offer() is none }

  index = try @story.exchange_at(@originals.size)
  if @story.start_of(index) != @originals.size or @offer() is not none { return none }
  @story.exchanges[index]
}

// Draws the keys that die. The more that the message needs a letter, the likelier that is to go.
fn Conversation.spread_crack(edit self, exchange: Exchange) {
  proved require @hint is none  // A hint might use a key that's about to die.
  claim identical(self, Conversation {
    ..old self,
    keyboard: @keyboard,
    casualties: @casualties,
    luck: @luck,
  })

  claim @keyboard.dead
    == old @keyboard.dead + @casualties[old @casualties.size..].flat_map(lost => lost)

  var victims = exchange.meant.flat_map(word => word)
  @luck.shuffle(edit victims)
  already_dead = @keyboard.dead.size
  @keyboard.crack(victims, exchange.deaths)
  @casualties.push(@keyboard.dead[already_dead..])
}

pub proof fn every_death_is_listed(before: Conversation, move: Move, rules: Rules) {
  spec after = before.played(move, rules)

  // No dead key comes back to life.
  claim every victim in before.keyboard.dead { after.keyboard.dead.has(victim) }

  // A worn-out key dies at once. The only others to die are listed with the message that's
  // beginning, so none does while a word is on offer.
  claim after.keyboard.dead
    == before.keyboard.dead
      + after.follow_ups[before.follow_ups.size..].filter_map(past => past.worn_out)
      + after.casualties[before.casualties.size..].flat_map(lost => lost)
  claim if after.offer() is not none { after.casualties == before.casualties }
}

// While any key is dead, every word of every message has a misspelling that wins outright.
pub proof fn apology_is_protected(conversation: Conversation, exchange: Exchange, word: Spelling) {
  require conversation.story.exchanges.has(exchange) and exchange.meant.has(word)

  spec dead = conversation.keyboard.dead
  claim dead.is_empty()
    or any typed in conversation.keyboard.rescues { is_rescue(typed, word, dead) }
}
