import ./autocorrect
import ./dictionary
import ./keys { spell, spell_words, written }

fn cracked(needed: Str, victims: Str, count: Size = 26) -> Keyboard {
  var keyboard = Keyboard(spell_words(needed))
  keyboard.crack(spell(victims), count)
  keyboard
}

expect written(cracked("sorry", "ssory", count: 2).dead) == "so"
expect written(cracked("sorry", "s").rescues[0]) == "dorry"

test "the last key that can reach a word is spared, and the next victim dies in its place" {
  keyboard = cracked("a", "aqwszm")
  expect written(keyboard.dead) == "aqwsm"
  expect written(keyboard.rescues[0]) == "z"
}

test "a key is spared if a later word could only tie without it" {
  // "aye" is as near to "age" as it is to "ate".
  expect cracked("sorry ate", "t").dead.is_empty()
  expect written(cracked("sorry that", "t").dead) == "t"
}

test "a letter that has no working key near it is left out" {
  keyboard = cracked("party", "polik")
  expect written(keyboard.dead) == "polik"
  expect keyboard.rescue_for(spell("party")) == spell("arty")
}

test "whatever dies, the phone turns each rescue into its word" (victims: List<Key>) {
  var keyboard = Keyboard(spell_words("sorry i ate"))
  keyboard.crack(victims, 26)
  for at, typed in keyboard.rescues {
    ranking = autocorrect.shortlist(typed, spell_words("worry are hi"), dictionary.words)
    expect ranking[0].word == keyboard.needed[at] and ranking[0].cost < ranking[1].cost
    expect not typed.any(pressed => keyboard.dead.has(pressed))
  }
}

expect written(most_worn_first(spell("camwcamwcamw"))) == "wmac"
expect written(most_worn_first(spell("goodwoodword"))) == "odwrg"
expect written(most_worn_first(spell("abba"))) == "ab"

test "the most pressed key wears out, unless a word can't spare it" {
  // Without T, "ate" could only tie with "age".
  (pressed, worn) = each(("ssm", "s"), ("sm", "m"), ("tttssm", "s"), ("ttt", ""), ("", ""))
  var keyboard = Keyboard(spell_words("sorry ate"))
  expect keyboard.wear_out(spell(pressed)) == spell(worn).first()
  expect written(keyboard.dead) == worn
}
