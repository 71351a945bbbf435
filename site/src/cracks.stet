// The crack in the glass, which runs from the corner of the keyboard through every dead key.
import random

import ./keys { Key, distance }

// The drawing is 200 wide and 90 high, so a column is 10 across and a row is 30 down.
fn center(letter: Key) -> (Int, Int) { (Int(letter.column) * 10 + 10, Int(letter.row) * 30 + 15) }

// A ragged line with splinters. The same two ends always give the same shape.
fn fracture(from: (Int, Int), to: (Int, Int)) -> Text {
  var wobble = random.new(to.0 * 100 + to.1)
  (across, down) = (to.0 - from.0, to.1 - from.1)
  pieces = max(2, (across.abs() + down.abs()) / 9)

  var path = "M{from.0} {from.1}"
  for piece in 1..pieces {
    x = from.0 + across * piece / pieces + wobble.between(-2, 2)
    y = from.1 + down * piece / pieces + wobble.between(5, 10)
    path.add("L{x} {y}l{wobble.between(-3, 8)} {wobble.between(-3, 9)}M{x} {y}")
  }

  path.add("L{to.0} {to.1}")
  for _ in 0..3 {
    path.add("l{wobble.between(-19, 19)} {wobble.between(-26, 26)}M{to.0} {to.1}")
  }

  path
}

pub view Cracks(dead: [Key]) {
  <svg class="cracks" viewBox="0 0 200 90" preserveAspectRatio="none" aria-hidden="true">
    for at, victim in dead key at {
      source = dead[..at].min_by(earlier => distance(earlier, victim))
      <path d={fracture(source.map(center) else (-4, -12), center(victim))} pathLength="1"/>
    }
  </svg>
}
