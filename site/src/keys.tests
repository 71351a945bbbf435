expect distance(:s, :d) == 1
expect distance(:q, :p) == 9
expect distance(:q, :z) == 2
expect written(Key.all.filter(other => distance(:s, other) == 1)) == "weadzx"
expect written(spell("it's 2 late")) == "itslate"

test "a spelling reads back from its text" (spelling: List<Key>) {
  expect spell(written(spelling)) == spelling
}

test "the keys are laid out as QWERTY, with each row half a key further right" {
  for row, letters in ["qwertyuiop", "asdfghjkl", "zxcvbnm"] {
    for place, letter in spell(letters) {
      expect Int(letter.row) == row and Int(letter.column) == row + 2 * place
    }
  }
}

fn touches(a: Key, b: Key) -> Bool {
  gap = ((Int(a.row) - b.row).abs(), (Int(a.column) - b.column).abs())
  gap == (0, 2) or gap == (1, 1)
}

test "distance counts the hops between touching keys" {
  start = each(Key.all)
  var reached: List<Key> = [start]
  for hops in 0..=9 {
    expect reached == Key.all.filter(other => distance(start, other) <= hops)
    reached = Key.all.filter(other => reached.any(near => near == other or touches(near, other)))
  }
}
