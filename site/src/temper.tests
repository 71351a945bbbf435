import ./keys { sentence, spell, spell_words }
import ./playing { bad_start, first_fourteen, first_ten, good_rest, play_out, with_sam }
import ./stories { Exchange, Story }

// An apology of fifteen sorries, which begins with these words in their place, and leaves them.
fn apology(mistakes: Str) -> Conversation {
  exchange = Exchange { prompt: "", deaths: 0, meant: List.filled(15, spell("sorry")), thanks: "" }
  var conversation = Conversation(Story { scene: "", history: [], exchanges: [exchange] }, 1)
  var words = spell_words(mistakes)
  words.grow_by(15 - words.size, spell("sorry"))
  play_out(edit conversation, sentence(words) + " -".repeat(15))
  conversation
}

expect after([], 15) == 60
expect after(apology("worry").originals[..3], 15) == 60

test "each ending comes at its own temper" {
  (mistakes, degrees, expected) = each(
    ("", 0, Ending.forgiven),
    ("worry", 12, Ending.thawing),
    ("worry kale", 30, Ending.thawing),
    ("goat kale", 36, Ending.sore),
    ("worry kiss pest", 60, Ending.sore),
    ("goat kiss fiend", 66, Ending.worse),
    ("pest pest pest pest", 96, Ending.worse),
    ("pest pest pest goat worry", 102, Ending.blocked),
  )
  expect now(apology(mistakes)) == degrees
  expect ending(apology(mistakes)) == expected
}

expect Ending.all.map(reached => reached.hearts) == [3, 2, 1, 0, 0]

// Their temper after `start`, and then after each word or dash of `typing`.
fn tempers(start: Str, typing: Str) -> List<Int> {
  var conversation = with_sam(start)
  var degrees: List<Int> = [now(conversation)]
  for word in typing.words() {
    play_out(edit conversation, word)
    degrees.push(now(conversation))
  }

  degrees
}

test "a right follow-up takes back the first wrong word's heat, and a wrong one adds its own" {
  expect tempers(bad_start, "xorry cakw") == [70, 62, 48]
  expect tempers(bad_start, "aorry aorry aorry -") == [70, 78, 86, 94, 94]
  expect tempers(bad_start, "clown goat xorry aorry cakw") == [70, 90, 104, 96, 104, 90]
  expect tempers("xorry o atw your camw", "cajw cakw") == [52, 60, 52]
}

test "the ending waits until nothing is on offer, and only the final temper blocks you" {
  (one_clown, five_clowns) = ("{first_fourteen}clown", "{first_ten}{"clown ".repeat(5)}")
  cases: List<(Text, Int, Ending?)> = [
    ("{bad_start} xorry cakw {good_rest}", 8, :thawing),
    ("{bad_start} aorry aorry aorry - that waz rhdw pf mw j wkll nakw ypj anpthwr", 54, :sore),
    (one_clown, 24, none),
    ("{one_clown} anothwr", 4, :thawing),
    (five_clowns, 120, none),
    ("{five_clowns} o - - -", 100, none),
    ("{five_clowns} o - - - -", 100, :blocked),
    ("{five_clowns} o wkll - - -", 80, :worse),
  ]
  (typing, degrees, expected) = each(cases)
  conversation = with_sam(typing)
  expect (now(conversation), ending(conversation)) == (degrees, expected)
}
