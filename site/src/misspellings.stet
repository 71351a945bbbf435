// The search for a way to get a word out of a keyboard that has dead keys.
import ./autocorrect { is_outright_win, wins_outright }
import ./dictionary
import ./keys { Key, Spelling, distance }
import ./nearness { extra_cost, missing_cost }

// The search stays near the word, so that what it finds is something a person could find too.
const max_guesses = 40
const max_reach = 2

const likely_guesses = 6
const max_lookalikes = 5

type Guess { typed: Spelling, cost: Int }

// The likeliest ways to type `word` without the dead keys, with the closest first.
fn guesses(word: [Key], dead: [Key]) -> List<Spelling> {
  claim every typed in result { typed.size <= word.size }

  var kept: List<Guess> = [Guess { typed: [], cost: 0 }]
  for done, meant in word {
    invariant every guess in kept { guess.typed.size <= done }

    kept = kept.flat_map(guess => continuations(guess, meant, dead)).sorted_by(guess => guess.cost)
    kept.truncate(max_guesses)
  }

  kept.map(guess => guess.typed)
}

// A guess can go on by skipping the next letter, or by pressing a working key at or near it.
fn continuations(guess: Guess, meant: Key, dead: [Key]) -> List<Guess> {
  claim every next in result { next.typed.size <= guess.typed.size + 1 }

  in_reach = Key.all.filter(near => not dead.has(near) and distance(near, meant) <= max_reach)
  presses = in_reach.map(near => Guess {
    typed: guess.typed + [near],
    cost: guess.cost + distance(near, meant),
  })

  presses + [Guess { ..guess, cost: guess.cost + missing_cost }]
}

pub spec fn is_on_working_keys(typed: [Key], dead: [Key]) -> Bool {
  every pressed in typed { not dead.has(pressed) }
}

// A rescue is a misspelling that can be typed on the working keys, and that wins outright. It's no
// longer than its word, since the phone only takes so many keystrokes.
pub spec fn is_rescue(typed: Spelling, word: Spelling, dead: [Key]) -> Bool {
  typed != word
    and 0 < typed.size <= word.size
    and is_on_working_keys(typed, dead)
    and is_outright_win(typed, word, dictionary.words)
}

pub fn can_type(typed: [Key], dead: [Key]) -> Bool {
  not typed.is_empty() and typed.all(pressed => not dead.has(pressed))
}

pub fn find_rescue(word: Spelling, dead: [Key]) -> Spelling? {
  claim if result is some(typed) { is_rescue(typed, word, dead) }

  guesses(word, dead).first_where(
    typed => typed != word
      and can_type(typed, dead)
      and wins_outright(typed, word, dictionary.words)
  )
}

// The cheapest ways to type one letter. Each is a single key, or no key at all.
fn closest_ways(meant: Key, dead: [Key]) -> List<Spelling> {
  ways = continuations(Guess { typed: [], cost: 0 }, meant, dead)
  lowest = ways.map(way => way.cost).min()
  ways.filter(way => way.cost == lowest).map(way => way.typed)
}

// The least that `rival` costs for any typo that takes one way from each of the `choices`. It's the
// usual table of edit distances, where each cell takes whichever way suits it.
fn lowest_cost(choices: [List<Spelling>], rival: [Key]) -> Int {
  var costs = List.filled_by(rival.size + 1, end => end * missing_cost)
  for ways in choices {
    unwanted = if ways.any(way => way.is_empty()) { 0 } else { extra_cost }
    var next: List<Int> = [costs[0] + unwanted]
    for at, meant in rival {
      var lowest = min(next[at] + missing_cost, costs[at + 1] + unwanted)
      for way in ways {
        if way is [pressed] { lowest = min(lowest, costs[at] + distance(pressed, meant)) }
      }

      next.push(lowest)
    }

    costs = next
  }

  costs[rival.size]
}

// The wrong words that the closest typos would be sent as, the commonest first.
fn mistakes(word: Spelling, dead: [Key], history: [Spelling]) -> List<Spelling> {
  choices = word.map(meant => closest_ways(meant, dead))
  var typos: List<Spelling> = [[]]
  for ways in choices {
    typos = typos.flat_map(typed => ways.map(way => typed + way))
  }

  // There may be a thousand typos, which is too many to try against the whole dictionary.
  own_cost = lowest_cost(choices, word)
  contenders = dictionary.words.filter(rival => lowest_cost(choices, rival) <= own_cost)
  wrong = typos
    .filter(typed => not typed.is_empty())
    .map(typed => autocorrect.shortlist(typed, history, contenders)[0].word)
    .filter(sent => sent != word)
  keys.without_repeats(wrong).sorted_by(rival => -wrong.count(sent => sent == rival))
}

// The words to warn of: the likeliest mistakes, and then a few that are nearly as close.
pub fn lookalikes(word: Spelling, dead: [Key], history: [Spelling]) -> List<Spelling> {
  if can_type(word, dead) { return [] }
  var likely = guesses(word, dead).filter(typed => not typed.is_empty())
  likely.truncate(likely_guesses)

  var threats = List<Spelling>(), near_misses = List<Spelling>()
  for typed in likely {
    own_cost = nearness.cost(typed, word)
    for rival in autocorrect.shortlist(typed, [], dictionary.words) {
      if rival.cost <= own_cost and rival.word != word { threats.push(rival.word) }
      if rival.cost == own_cost + 1 { near_misses.push(rival.word) }
    }
  }

  var worst = keys.without_repeats(mistakes(word, dead, history) + threats + near_misses)
  worst.truncate(max_lookalikes)
  worst
}
