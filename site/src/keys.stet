// The phone's letter keys, and how far apart they are.

// A column is half a key wide, since each row starts half a key to the right of the one above.
pub table Key | row: u8 | column: u8 {
  q           | 0       | 0
  w           | 0       | 2
  e           | 0       | 4
  r           | 0       | 6
  t           | 0       | 8
  y           | 0       | 10
  u           | 0       | 12
  i           | 0       | 14
  o           | 0       | 16
  p           | 0       | 18
  a           | 1       | 1
  s           | 1       | 3
  d           | 1       | 5
  f           | 1       | 7
  g           | 1       | 9
  h           | 1       | 11
  j           | 1       | 13
  k           | 1       | 15
  l           | 1       | 17
  z           | 2       | 2
  x           | 2       | 4
  c           | 2       | 6
  v           | 2       | 8
  b           | 2       | 10
  n           | 2       | 12
  m           | 2       | 14
}

// A word or a misspelling, as the keys that type it.
pub type Spelling = List<Key>

// The fewest hops from one key to another, where each hop is to a key that touches.
pub fn distance(from: Key, to: Key) -> Int {
  claim 0 <= result <= 9
  claim (result == 0) == (from == to)

  rows = (Int(from.row) - to.row).abs()
  columns = (Int(from.column) - to.column).abs()

  // A hop to another row also moves one column, and a hop along a row moves two.
  rows + max(0, columns - rows) / 2
}

// Two keys touch if they're side by side, or overlap in neighboring rows.
spec fn are_touching(a: Key, b: Key) -> Bool {
  (rows, columns) = ((Int(a.row) - b.row).abs(), (Int(a.column) - b.column).abs())
  (rows == 0 and columns == 2) or (rows == 1 and columns == 1)
}

// No hop gets more than one nearer and some hop does get nearer, so a distance is the fewest hops.
pub proof fn distance_is_fewest_hops(from: Key, to: Key) {
  claim every next: Key {
    if are_touching(from, next) { distance(next, to) >= distance(from, to) - 1 }
  }

  claim from == to or any next: Key {
    are_touching(from, next) and distance(next, to) == distance(from, to) - 1
  }
}

// The keys for the small letters in `text`. Anything else has no key, and is left out.
pub fn spell(text: Str) -> Spelling {
  var spelling = List<Key>()
  for letter in text.chars {
    if Key.from_name("{letter}") is some(found) { spelling.push(found) }
  }

  spelling
}

pub fn written(spelling: [Key]) -> Text { spelling.map(letter => letter.name).join("") }

pub fn spell_words(text: Str) -> List<Spelling> { text.words().list().map(word => spell(word)) }

pub fn sentence(words: [Spelling]) -> Text { words.map(word => written(word)).join(" ") }

pub fn without_repeats(words: [Spelling]) -> List<Spelling> {
  var kept = List<Spelling>()
  for word in words { kept.push_unique(word) }

  kept
}
