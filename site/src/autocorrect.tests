import ./keys { spell, spell_words, written }

const tiny = spell_words("cake lorry sorry story storm worry")

fn ranking(typed: Str, history: Str = "") -> Text {
  shortlist(spell(typed), spell_words(history), tiny)
    .map(shown => "{written(shown.word)} {shown.cost}")
    .join(", ")
}

expect ranking("xorry") == "sorry 1, worry 2, lorry 5, story 6, storm 9"

// A is next to both S and W, so the history decides, and then the dictionary's order.
expect ranking("aorry", "worry sorry").starts_with("worry 1, sorry 1")
expect ranking("aorry", "cake sorry worry").starts_with("sorry 1, worry 1")
expect ranking("aorry", "cake worry").starts_with("worry 1, sorry 1")
expect ranking("orry").starts_with("lorry 2, sorry 2, worry 2")

// The history never makes up for a higher cost.
expect ranking("xorry", "worry").starts_with("sorry 1")

expect wins_outright(spell("xorry"), spell("sorry"), tiny)
expect not wins_outright(spell("aorry"), spell("sorry"), tiny)
expect not wins_outright(spell("soggy"), spell("soggy"), tiny)
expect shortlist(spell("a"), [], []).is_empty()

test "the whole shortlist is the one that a plain reading of the rules gives" (
  typed: List<Key>,
  used: List<u8>,
) {
  history = used.map(at => tiny[at % tiny.size])
  var expected = List<Spelling>()
  for _ in 0..5 {
    left = tiny.filter(word => not expected.has(word))
    lowest = left.map(word => nearness.cost(typed, word)).min()
    tied = left.filter(word => nearness.cost(typed, word) == lowest)
    expected.push(history.first_where(word => tied.has(word)) else tied[0])
  }

  expect shortlist(typed, history, tiny).map(shown => shown.word) == expected
}
