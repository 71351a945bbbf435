// The phone's autocorrect. Everywhere here, `history` lists used words with the latest first.
import ./keys { Key, Spelling }
import ./nearness { least_cost }

// The winner and four runners-up.
const shortlist_size = 5

pub data Candidate { word: Spelling, cost: Int, staleness: Int }

// How many words have been used since this one. A word that was never used is the stalest.
fn staleness(word: [Key], history: [Spelling]) -> Int {
  claim 0 <= result <= history.size
  claim result == history.size or history[result] == word
  claim every at in 0..result { history[at] != word }

  history.find_where(used => used == word) else history.size
}

spec fn is_no_worse(a: [Key], b: [Key], typed: [Key], history: [Spelling]) -> Bool {
  least_cost(typed, a) < least_cost(typed, b)
    or (least_cost(typed, a) == least_cost(typed, b)
      and staleness(a, history) <= staleness(b, history))
}

// The nearest words, with the correction first. If the history doesn't settle a tie, the
// dictionary's order does.
pub fn shortlist(typed: [Key], history: [Spelling], dictionary: [Spelling]) -> List<Candidate> {
  claim result.size == min(shortlist_size, dictionary.size)
  claim every shown in result {
    dictionary.has(shown.word)
      and shown.cost == least_cost(typed, shown.word)
      and shown.staleness == staleness(shown.word, history)
  }

  // Each runner-up is another word, and not a repeat of one above it.
  claim if dictionary.all_distinct(word => word) { result.all_distinct(shown => shown.word) }

  claim every word in dictionary { is_no_worse(result[0].word, word, typed, history) }
  claim every at in 1..result.size {
    is_no_worse(result[at - 1].word, result[at].word, typed, history)
  }

  // No word that's left out deserved a place more than one that's shown.
  claim every word in dictionary {
    result.any(shown => shown.word == word)
      or is_no_worse(result[result.size - 1].word, word, typed, history)
  }

  // Of the words that are as good as the correction, it's the first in the dictionary.
  claim every at, word in dictionary {
    if is_no_worse(word, result[0].word, typed, history) {
      dictionary[..at + 1].has(result[0].word)
    }
  }

  var ranked = dictionary.map(word => Candidate {
    word,
    cost: nearness.cost(typed, word),
    staleness: staleness(word, history),
  })

  ranked.sort_by(candidate => (candidate.cost, candidate.staleness))
  ranked.truncate(shortlist_size)
  ranked
}

// To win outright is to cost less than every other word, so that no tie has to be broken.
pub spec fn is_outright_win(typed: [Key], word: Spelling, dictionary: [Spelling]) -> Bool {
  dictionary.has(word) and every rival in dictionary {
    rival == word or least_cost(typed, word) < least_cost(typed, rival)
  }
}

pub fn wins_outright(typed: [Key], word: Spelling, dictionary: [Spelling]) -> Bool {
  claim result == is_outright_win(typed, word, dictionary)

  to_beat = nearness.cost(typed, word)
  dictionary.has(word)
    and dictionary.all(rival => rival == word or to_beat < nearness.cost(typed, rival))
}

// No history can spoil an outright win.
pub proof fn outright_win_is_chosen(
  typed: [Key],
  word: Spelling,
  history: [Spelling],
  dictionary: [Spelling],
) {
  require is_outright_win(typed, word, dictionary)
  claim shortlist(typed, history, dictionary)[0].word == word
}

// A built-in word that's typed correctly is never replaced by another.
pub proof fn exact_word_is_kept(word: Spelling, history: [Spelling], dictionary: [Spelling]) {
  require dictionary.has(word)
  claim shortlist(word, history, dictionary)[0].word == word

  nearness.only_exact_is_free(word, word)
}
