// What it costs the phone to read some keystrokes as a word.
import ./keys { Key, distance }

pub const missing_cost = 2
pub const extra_cost = 3

// One step in lining up what was typed with a word. A right key is a press at distance 0.
pub type Step = press(typed: Key, meant: Key) | missing(Key) | extra(Key)

pub fn Step.cost(self) -> Int {
  match self {
    :press(typed, meant) => distance(typed, meant)
    :missing(_) => missing_cost
    :extra(_) => extra_cost
  }
}

// The definition of a cost. It tries every way to line the two up, and takes the cheapest.
pub spec fn least_cost(typed: [Key], word: [Key]) -> Int {
  claim 0 <= result <= typed.size * extra_cost + word.size * missing_cost

  pressed = typed.last() else return word.size * missing_cost
  meant = word.last() else return typed.size * extra_cost
  (typed_before, word_before) = (typed[..typed.size - 1], word[..word.size - 1])
  as_press = least_cost(typed_before, word_before) + distance(pressed, meant)
  as_missing = least_cost(typed, word_before) + missing_cost
  as_extra = least_cost(typed_before, word) + extra_cost
  min(as_press, min(as_missing, as_extra))
}

// The cost of reading `typed` as each beginning of `word`, from no letters to all of them.
fn prefix_costs(typed: [Key], word: [Key]) -> List<Int> {
  claim result.size == word.size + 1
  claim every end in 0..=word.size { result[end] == least_cost(typed, word[..end]) }

  var costs = List.filled_by(word.size + 1, end => end * missing_cost)
  for done, pressed in typed {
    // This is one row of the usual table of edit distances: the row for the presses so far.
    invariant every end in 0..=word.size { costs[end] == least_cost(typed[..done], word[..end]) }

    var diagonal = costs[0]
    costs[0] += extra_cost
    for at, meant in word {
      // The row is updated in place, so the costs up to `at` already count this press.
      invariant costs.size == word.size + 1
      invariant every end in 0..=at { costs[end] == least_cost(typed[..done + 1], word[..end]) }
      invariant every end in at + 1..=word.size {
        costs[end] == least_cost(typed[..done], word[..end])
      }

      invariant diagonal == least_cost(typed[..done], word[..at])

      as_press = diagonal + distance(pressed, meant)
      diagonal = costs[at + 1]
      costs[at + 1] = min(as_press, min(costs[at] + missing_cost, diagonal + extra_cost))
    }
  }

  costs
}

pub fn cost(typed: [Key], word: [Key]) -> Int {
  claim result == least_cost(typed, word)

  prefix_costs(typed, word)[word.size]
}

spec fn keys_pressed(steps: [Step]) -> [Key] {
  steps.flat_map(step => match step {
    :press(letter, _) | :extra(letter) => [letter]
    :missing(_) => []
  })
}

spec fn letters_meant(steps: [Step]) -> [Key] {
  steps.flat_map(step => match step {
    :press(_, letter) | :missing(letter) => [letter]
    :extra(_) => []
  })
}

// No way of lining up some keystrokes with a word comes to less than its cost.
pub proof fn no_line_up_is_cheaper(steps: [Step]) {
  claim least_cost(keys_pressed(steps), letters_meant(steps)) <= steps.sum(step => step.cost())

  if steps.size > 0 { no_line_up_is_cheaper(steps[..steps.size - 1]) }
}

// The steps that explain a cost, in the order that they were typed.
pub fn line_up(typed: [Key], word: [Key]) -> List<Step> {
  claim result.sum(step => step.cost()) == least_cost(typed, word)
  claim keys_pressed(result) == typed and letters_meant(result) == word

  pressed = typed.last() else return word.map(letter => Step.missing(letter))
  meant = word.last() else return typed.map(letter => Step.extra(letter))
  (typed_before, word_before) = (typed[..typed.size - 1], word[..word.size - 1])
  total = cost(typed, word)

  // Missing letters go as late as they can, so that half a word lines up with its beginning.
  if total == cost(typed, word_before) + missing_cost {
    line_up(typed, word_before) + [Step.missing(meant)]
  } else if total == cost(typed_before, word_before) + distance(pressed, meant) {
    line_up(typed_before, word_before) + [Step.press(pressed, meant)]
  } else {
    line_up(typed_before, word) + [Step.extra(pressed)]
  }
}

// A word costs nothing when it's typed exactly, and something whenever it isn't.
pub proof fn only_exact_is_free(typed: [Key], word: [Key]) {
  claim (least_cost(typed, word) == 0) == (typed == word)

  if typed.size > 0 and word.size > 0 {
    only_exact_is_free(typed[..typed.size - 1], word[..word.size - 1])
  }
}

// The letter of `word` that comes after the part that `typed` most plausibly stands for.
pub fn next_letter(typed: [Key], word: [Key]) -> Key? {
  costs = prefix_costs(typed, word)
  lowest = costs.min()
  word.get(try costs.find_last_where(total => total == lowest))
}
