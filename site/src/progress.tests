test "only a better ending replaces the best one" {
  var progress = Progress {}
  for ending in [Ending.blocked, Ending.thawing, Ending.sore] {
    progress.record_ending(:mom, ending)
  }

  expect progress.best_endings.get(:mom) == :thawing and progress.best_endings.size == 1
}

test "any saved moves give the same conversation when they're read back" (moves: List<Move>) {
  var progress = Progress {}, played = progress.resume(:sam)
  for move in moves {
    played.play(move)
    progress.record_move(:sam, move)
  }

  resumed = json.decode<Progress>(json.encode(progress)).resume(:sam)
  expect resumed.sent == played.sent and resumed.battery == played.battery
}
