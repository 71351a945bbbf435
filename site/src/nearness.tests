import ./keys { spell }

fn price(typed: Str, word: Str) -> Int { cost(spell(typed), spell(word)) }

expect price("sorry", "sorry") == 0
expect price("xorry", "sorry") == 1
expect price("xorry", "worry") == 2
expect price("orry", "sorry") == 2
expect price("sorrry", "sorry") == 3
expect price("", "cake") == 8
expect price("cake", "") == 12

// Nine hops cost more than an extra letter and a missing one.
expect price("q", "p") == 5

expect line_up(spell("lo"), spell("look"))
  == [:press(:l, :l), :press(:o, :o), :missing(:o), :missing(:k)]

expect line_up(spell("xak"), spell("cake"))
  == [:press(:x, :c), :press(:a, :a), :press(:k, :k), :missing(:e)]

test "the steps hold every key that was typed and every letter of the word" (
  typed: List<Key>,
  word: List<Key>,
) {
  var pressed = List<Key>(), meant = List<Key>()
  for step in line_up(typed, word) {
    if step is :press(letter, _) | :extra(letter) { pressed.push(letter) }
    if step is :press(_, letter) | :missing(letter) { meant.push(letter) }
  }

  expect pressed == typed and meant == word
}

test "the next letter allows for slips and skipped letters" {
  expect ["", "x", "xp", "xk", "xake"].map(
    typed => next_letter(spell(typed), spell("cake"))?.name else "-"
  ) == ["c", "a", "a", "e", "-"]
}
