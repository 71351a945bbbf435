// Which keys are dead. A key can only die here, and only if the apology stays possible.
import ./keys { Key, Spelling }
import ./misspellings { find_rescue, is_rescue }

pub type Keyboard {
  pub readonly needed: List<Spelling>,
  pub readonly dead: List<Key> = [],
  // Once a key has died, this holds a winning misspelling for each needed word.
  pub readonly rescues: List<Spelling> = [],
}
  claim @rescues.size == if @dead.is_empty() { 0 } else { @needed.size }
  claim every at in 0..@rescues.size { is_rescue(@rescues[at], @needed[at], @dead) }

pub fn Keyboard.new(take needed: List<Spelling>) -> Keyboard { Keyboard { needed } }

// A winning misspelling of a needed word, once any key has died.
pub fn Keyboard.rescue_for(self, word: Spelling) -> Spelling? {
  claim (result is not none) == (@needed.has(word) and not @dead.is_empty())
  claim if result is some(typed) { is_rescue(typed, word, @dead) }

  @rescues.get(try @needed.find(word))
}

// The rescues there would be if a key died, or none if it's already dead, or can't be spared.
fn Keyboard.rescues_without(self, victim: Key) -> List<Spelling>? {
  if @dead.has(victim) { return none }
  dead = @dead + [victim]
  var rescues = List<Spelling>()
  for at, word in @needed {
    if @rescues.get(at) is some(known) and not known.has(victim) {
      rescues.push(known)
    } else {
      rescues.push(try find_rescue(word, dead))
    }
  }

  rescues
}

pub spec fn Keyboard.can_spare(self, victim: Key) -> Bool { @rescues_without(victim) is not none }

fn Keyboard.kill(edit self, victim: Key) -> Bool {
  claim @needed == old @needed and result == old @can_spare(victim)
  claim if result { @dead == old @dead + [victim] } else { identical(self, old self) }

  rescues = @rescues_without(victim) else return false
  (@dead, @rescues) = (@dead + [victim], rescues)
  true
}

// Kills the first `count` of the victims that can be spared, or fewer if there aren't that many.
pub fn Keyboard.crack(edit self, victims: [Key], count: Size) {
  claim @needed == old @needed

  // Dead keys stay dead, and any new ones are among the victims.
  claim old @dead.size <= @dead.size <= old @dead.size + count
  claim @dead[..old @dead.size] == old @dead
  claim every at in old @dead.size..@dead.size { victims.has(@dead[at]) }

  var killed = 0
  for victim in victims {
    if killed < count and @kill(victim) { killed += 1 }
  }
}

// One key is more worn than another if it was pressed more often, or as often but later.
spec fn is_more_worn(first: Key, second: Key, pressed: [Key]) -> Bool {
  lead = pressed.count(used => used == first) - pressed.count(used => used == second)
  is_later = any at, used in pressed {
    used == first and every next in pressed[at..] { next != second }
  }

  lead > 0 or (lead == 0 and is_later)
}

// Whether `worn` is the most worn of the pressed keys that can be spared, or none for lack of one.
pub spec fn Keyboard.is_next_to_wear(self, worn: Key?, pressed: [Key]) -> Bool {
  opaque

  match worn {
    some(victim) => pressed.has(victim) and @can_spare(victim) and every other in pressed {
      not (@can_spare(other) and is_more_worn(other, victim, pressed))
    }
    none => every other in pressed { not @can_spare(other) }
  }
}

// Kills the key that was pressed most often, and among equals the one that was pressed last. As in
// a crack, a key that can't be spared is passed over.
pub fn Keyboard.wear_out(edit self, pressed: [Key]) -> Key? {
  claim @needed == old @needed and (old self).is_next_to_wear(result, pressed)
  claim if result is some(victim) {
    @dead == old @dead + [victim]
  } else {
    identical(self, old self)
  }

  victims = most_worn_first(pressed)
  for tried, victim in victims {
    invariant identical(self, old self)
    invariant every spared in victims[..tried] { not (old self).can_spare(spared) }

    if @kill(victim) { return victim }
  }

  none
}

fn most_worn_first(pressed: [Key]) -> List<Key> {
  claim every used: Key { result.has(used) == pressed.has(used) }
  claim every later, next in result {
    every past in result[..later] { not is_more_worn(next, past, pressed) }
  }

  Key.all
    .filter(used => pressed.has(used))
    .sorted_by(used => (-pressed.count(other => other == used), -last_press(pressed, used)))
}

fn last_press(pressed: [Key], used: Key) -> Int {
  pressed.find_last(used) else panic("the key wasn't pressed")
}
