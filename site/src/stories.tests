import ./dictionary

test "every apology is fifteen built-in words" {
  story = story_of(each(Contact.all))
  expect story.needed().size == 15
  expect (story.needed() + story.history).filter(word => not dictionary.words.has(word)) == []
}

expect cake.start_of(0) == 0 and cake.start_of(2) == 10
expect [0, 4, 5, 14, 15].map(place => cake.exchange_at(place)) == [0, 0, 1, 2, none]

expect [0, 1, 4, 5, 6, 10, 14, 15].filter(count => cake.is_between_messages(count))
  == [0, 5, 10, 15]
