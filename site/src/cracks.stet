// The crack in the glass, which runs from the corner of the keyboard through every dead key.
import ./keys { Key, distance }

// The drawing is 200 wide and 90 high, so a column is 10 across and a row is 30 down.
fn center(letter: Key) -> (Int, Int) { (Int(letter.column) * 10 + 10, Int(letter.row) * 30 + 15) }

// A line with a kink to each side.
fn zigzag(from: (Int, Int), to: (Int, Int)) -> Text {
  (across, down) = (to.0 - from.0, to.1 - from.1)
  first = "{from.0 + across / 3 + down / 8} {from.1 + down / 3 - across / 8}"
  second = "{from.0 + across / 2 - down / 10} {from.1 + down / 2 + across / 10}"
  "M{from.0} {from.1}L{first} {second} {to.0} {to.1}"
}

pub view Cracks(dead: [Key]) {
  <svg class="cracks" viewBox="0 0 200 90" preserveAspectRatio="none" aria-hidden="true">
    for at, victim in dead key at {
      source = dead[..at].min_by(earlier => distance(earlier, victim))
      <path d={zigzag(source.map(center) else (0, -4), center(victim))} pathLength="1"/>
    }
  </svg>
}
