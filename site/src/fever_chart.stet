// Their temper after each word, against what it would have been if every word had arrived.
import ./conversation { Reading }
import ./keys { written }
import ./temper { boiling_point }

// The edges of the plot, in a drawing that's 450 by 160.
const left = 35
const right = 440
const top = 10
const bottom = 110

pub view FeverChart(sent: [Reading]) {
  tempers = List.filled_by(sent.size + 1, count => temper.after(sent[..count], sent.size))
  hottest = max(boiling_point, tempers.max() else panic("there's always a starting temper"))
  points = List.filled_by(
    tempers.size,
    count => (left + (right - left) * count / sent.size, height(tempers[count], hottest)),
  )
  line = points.map(((x, y)) => "{x},{y}").join(" ")

  <svg viewBox="0 0 450 160" role="img" aria-label="Their temper after each word">
    for degrees in [0, boiling_point] {
      y = height(degrees, hottest)
      <path class="rule" d="M{left} {y}H{right}"/>
      <text x={left - 6} y={y + 4}>"{degrees}°"</text>
    }
    <polygon class="damage" points="{line} {right},{bottom}"/>
    <path class="intended" d="M{left} {points[0].1}L{right} {bottom}"/>
    <polyline class="actual" points={line}/>
    for at, reading in sent key at {
      (x, y) = points[at + 1]
      <g class.wrong={not reading.is_right()}>
        <circle cx={x} cy={y} r="3.5"/>
        <text transform="translate({x + 3} {bottom + 13}) rotate(-45)">
          {written(reading.sent())}
        </text>
      </g>
    }
  </svg>
}

fn height(degrees: Int, hottest: Int) -> Int { bottom - (bottom - top) * degrees / hottest }
