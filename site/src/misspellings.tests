import ./keys { written }
import ./progress { Progress }
import ./stories { Contact }

// Every way to type `word` in which each letter costs as little as it can.
fn every_closest_typo(word: [Key], dead: [Key]) -> List<Spelling> {
  meant = word.first() else return [[]]
  var beginnings: List<Spelling> = [[]]
  for pressed in Key.all {
    if not dead.has(pressed) { beginnings.push([pressed]) }
  }

  lowest = beginnings.map(typed => nearness.cost(typed, [meant])).min()
  beginnings.retain(typed => nearness.cost(typed, [meant]) == lowest)
  endings = every_closest_typo(word[1..], dead)
  beginnings.flat_map(beginning => endings.map(ending => beginning + ending))
}

test "the warning begins with the wrong words that the closest typos most often become" {
  set_time_limit(120s)
  var chat = Progress().resume(each(Contact.all))
  while chat.next_word() is some(word) {
    var tally = Map<Spelling, Int>()
    for typed in every_closest_typo(word, chat.keyboard.dead) {
      if typed.is_empty() { continue }
      sent = autocorrect.shortlist(typed, chat.history, dictionary.words)[0].word
      if sent != word { tally.get_or_insert(sent, 0) += 1 }
    }

    var commonest = tally.values().sorted().reversed()
    commonest.truncate(5)
    warned = lookalikes(word, chat.keyboard.dead, chat.history)
    var counts = warned.map(rival => tally.get(rival) else 0)
    counts.truncate(commonest.size)
    expect (written(word), counts) == (written(word), commonest)
    expect not warned.has(word)
    chat.play(:send(chat.keyboard.rescues[chat.originals.size]))
  }
}

test "a rival is only ruled out by the least that it costs for any closest typo" (
  word_at: u16,
  rival_at: u16,
  is_dead: [Bool; 26],
) {
  word = dictionary.words[word_at % dictionary.words.size]
  rival = dictionary.words[rival_at % dictionary.words.size]
  dead = Key.all.filter(letter => is_dead[Int(letter)])
  expect every_closest_typo(word, dead).map(typed => nearness.cost(typed, rival)).min()
    == lowest_cost(word.map(meant => closest_ways(meant, dead)), rival)
}
