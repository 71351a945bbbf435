import ./autocorrect { Candidate }
import ./keys { spell, spell_words }

// An apology of fifteen sorries, which begins with these words in their place.
fn apology(mistakes: Str) -> List<Reading> {
  var words = spell_words(mistakes)
  words.grow_by(15 - words.size, spell("sorry"))
  words.map(word => Reading {
    meant: spell("sorry"),
    typed: word,
    ranking: [Candidate { word, cost: 0, staleness: 0 }],
  })
}

expect after([], 15) == 60
expect after(apology("worry")[..3], 15) == 60

test "each ending comes at its own temper" {
  (mistakes, degrees, expected) = each(
    ("", 0, Ending.forgiven),
    ("worry", 12, Ending.thawing),
    ("worry kale", 30, Ending.thawing),
    ("goat kale", 36, Ending.sore),
    ("worry kiss pest", 60, Ending.sore),
    ("goat kiss fiend", 66, Ending.worse),
    ("pest pest pest pest", 96, Ending.worse),
    ("pest pest pest goat worry", 102, Ending.blocked),
  )
  expect after(apology(mistakes), 15) == degrees
  expect ending(apology(mistakes)) == expected
}

expect Ending.all.map(reached => reached.hearts) == [3, 2, 1, 0, 0]
