import ./autocorrect
import ./keys { spell, written }

expect tone_of(spell("worry")) == :plain
expect tone_of(spell("kale")) == :food
expect tone_of(spell("goat")) == :beast
expect tone_of(spell("kissed")) == :flirty
expect tone_of(spell("pest")) == :rude
expect tone_of(spell("fiend")) == :sinister

test "every listed word is in small letters, and is listed once" {
  listed = Tone.all.map(tone => listing(tone)).join(" ")
  expect words.map(word => written(word)).join(" ") == listed.words().list().sorted().join(" ")
  expect Set.of(words).size == words.size
}

test "the built-in words make the expected mistakes" {
  (typed, sent) =
    each(("xorry", "sorry"), ("qorry", "worry"), ("jissed", "hissed"), ("oove", "love"))
  expect written(autocorrect.shortlist(spell(typed), [], words)[0].word) == sent
}
