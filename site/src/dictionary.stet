// The phone's built-in words. They're listed in words/, in one file for each tone.
import ./keys { Spelling, spell_words }

// How a word comes across when it turns up in an apology uninvited.
pub type Tone = plain | food | beast | flirty | rude | sinister

const plain_words: Str = embed "words/plain.txt"
const food_words: Str = embed "words/food.txt"
const beast_words: Str = embed "words/beast.txt"
const flirty_words: Str = embed "words/flirty.txt"
const rude_words: Str = embed "words/rude.txt"
const sinister_words: Str = embed "words/sinister.txt"

table listing(tone: Tone) -> Str {
  :plain    => plain_words
  :food     => food_words
  :beast    => beast_words
  :flirty   => flirty_words
  :rude     => rude_words
  :sinister => sinister_words
}

// These are in alphabetical order, which settles a tie between words that were never used.
pub const words: List<Spelling> =
  Tone.all.flat_map(tone => spell_words(listing(tone))).sorted_by(word => keys.written(word))

pub fn tone_of(word: Spelling) -> Tone {
  text = keys.written(word)
  Tone.all.first_where(tone => listing(tone).words().any(listed => listed == text))
    else panic("only a built-in word has a tone")
}
