// Which keys are dead. A key can only die here, and only if the apology stays possible.
import ./keys { Key, Spelling }
import ./misspellings { find_rescue, is_rescue }

pub type Keyboard {
  pub readonly needed: List<Spelling>,
  pub readonly dead: List<Key> = [],
  // Once a key has died, this holds a winning misspelling for each needed word.
  pub readonly rescues: List<Spelling> = [],
}
  claim @rescues.size == if @dead.is_empty() { 0 } else { @needed.size }
  claim every at in 0..@rescues.size { is_rescue(@rescues[at], @needed[at], @dead) }

pub fn Keyboard.new(take needed: List<Spelling>) -> Keyboard { Keyboard { needed } }

// A winning misspelling of a needed word, once any key has died.
pub fn Keyboard.rescue_for(self, word: Spelling) -> Spelling? {
  claim (result is not none) == (@needed.has(word) and not @dead.is_empty())
  claim if result is some(typed) { is_rescue(typed, word, @dead) }

  @rescues.get(try @needed.find(word))
}

// Returns false if the key is already dead, or can't be spared.
fn Keyboard.kill(edit self, victim: Key) -> Bool {
  claim @needed == old @needed
  claim if result { @dead == old @dead + [victim] } else { identical(self, old self) }

  if @dead.has(victim) { return false }
  dead = @dead + [victim]
  var rescues = List<Spelling>()
  for at, word in @needed {
    if @rescues.get(at) is some(known) and not known.has(victim) {
      rescues.push(known)
    } else {
      rescues.push(find_rescue(word, dead) else return false)
    }
  }

  (@dead, @rescues) = (dead, rescues)
  true
}

// Kills the first `count` of the victims that can be spared, or fewer if there aren't that many.
pub fn Keyboard.crack(edit self, victims: [Key], count: Size) {
  claim @needed == old @needed

  // Dead keys stay dead, and any new ones are among the victims.
  claim old @dead.size <= @dead.size <= old @dead.size + count
  claim @dead[..old @dead.size] == old @dead
  claim every at in old @dead.size..@dead.size { victims.has(@dead[at]) }

  var killed = 0
  for victim in victims {
    if killed < count and @kill(victim) { killed += 1 }
  }
}

// Kills the key that was pressed most often, and among equals the one that was pressed last. As in
// a crack, a key that can't be spared is passed over.
pub fn Keyboard.wear_out(edit self, pressed: [Key]) -> Key? {
  for victim in most_worn_first(pressed) {
    if @kill(victim) { return victim }
  }

  none
}

fn most_worn_first(pressed: [Key]) -> List<Key> {
  Key.all
    .filter(used => pressed.has(used))
    .sorted_by(used => (-pressed.count(other => other == used), -last_press(pressed, used)))
}

fn last_press(pressed: [Key], used: Key) -> Int {
  pressed.find_last(used) else panic("the key wasn't pressed")
}
