// Their temper after each word, against what it would have been if every word had arrived.
import ./conversation { Conversation, SentWord }
import ./temper { boiling_point }

// The edges of the plot, in a drawing that's 450 by 170.
const left = 35
const right = 440
const top = 10
const bottom = 110

// With any more, their labels would touch. So a longer chart goes on in another row.
const max_words_in_row = 20
const label_height = 12

// How hot they were at some point, and how hot you'd meant them to be.
data Level { actual: Int, intended: Int }

// One level for the start, and one after each word. The apology that you meant has no follow-ups.
fn levels_of(conversation: Conversation) -> List<Level> {
  start = temper.at_start(conversation.originals.size)
  var level = Level { actual: start, intended: start }
  var levels: List<Level> = [level]
  for word in conversation.outbox() {
    level.actual += temper.change_by(word, conversation.originals)
    if word.stars == 0 { level.intended -= temper.cooling }
    levels.push(level)
  }

  levels
}

pub view FeverChart(conversation: Conversation) {
  (words, levels) = (conversation.outbox(), levels_of(conversation))
  peak = levels.map(level => level.actual).max() else panic("there's always a starting temper")
  row_size = words.size.ceil_div(words.size.ceil_div(max_words_in_row))

  <div role="img" aria-label="Their temper after each word">
    for row, in_row in words.chunks(row_size) key row {
      start = row * row_size
      <Row
        words={in_row}
        levels={levels[start..start + in_row.size + 1]}
        row_size={row_size}
        hottest={max(boiling_point, peak)}
      />
    }
  </div>
}

view Row(words: [SentWord], levels: [Level], row_size: Int, hottest: Int) {
  across = List.filled_by(levels.size, count => left + (right - left) * count / row_size)
  actual = List.filled_by(levels.size, at => "{across[at]},{height(levels[at].actual, hottest)}")
  intended =
    List.filled_by(levels.size, at => "{across[at]},{height(levels[at].intended, hottest)}")
  boiling = height(boiling_point, hottest)

  <svg viewBox="0 0 450 170">
    <path class="rule" d="M{left} {bottom}H{right}M{left} {boiling}H{right}"/>
    <text x={left - 6} y={boiling + 4}>"{boiling_point}°"</text>
    <text x={left - 6} y={max(bottom, boiling + label_height) + 4}>"0°"</text>
    <polygon class="damage" points={(actual + intended.reversed()).join(" ")}/>
    <polyline class="intended" points={intended.join(" ")}/>
    <polyline class="actual" points={actual.join(" ")}/>
    for at, word in words key at {
      x = across[at + 1]
      <g class.wrong={not word.reading.is_right()}>
        <circle cx={x} cy={height(levels[at + 1].actual, hottest)} r="3.5"/>
        <text transform="translate({x + 3} {bottom + 13}) rotate(-45)">{word.starred()}</text>
      </g>
    }
  </svg>
}

fn height(degrees: Int, hottest: Int) -> Int { bottom - (bottom - top) * degrees / hottest }
