// A correction and its runners-up: briefly on the phone, and in full beside it.
import fields
import extra/data_table

import ./conversation { Reading }
import ./game
import ./keys { Spelling, written }
import ./nearness { Step }

const suggestion_count = 3

pub view Suggestions() {
  <div class="suggestions" class.peeking={game.is_peeking} role="status">
    if game.inspected_reading is some(reading) {
      <span class="source">
        if game.is_peeking { "Peek:" } else { "“{written(reading.typed)}” →" }
      </span>
      for rank, candidate in reading.ranking[..suggestion_count] key rank {
        <span
          class="suggestion"
          class.won={rank == 0}
          class.meant={candidate.word == reading.meant}
        >
          "{written(candidate.word)} " <b>{candidate.cost}</b>
        </span>
      }
    } else {
      <span class="source">"Type something close. Autocorrect does the rest."</span>
    }
  </div>
}

data Row { word: Text, cost: Int, reasons: Text, is_meant: Bool }
pub Row is fields.Fields

fn row_for(reading: Reading, word: Spelling, cost: Int) -> Row {
  slips = nearness.line_up(reading.typed, word).filter(step => step.cost() > 0)
  reasons = if slips.is_empty() { "exact" } else { slips.map(describe).join(" + ") }
  Row { word: written(word), cost, reasons, is_meant: word == reading.meant }
}

// The word that you meant always gets a row, even if it didn't come close.
fn rows(reading: Reading) -> List<Row> {
  ranked = reading.ranking.map(candidate => row_for(reading, candidate.word, candidate.cost))
  if ranked.any(row => row.is_meant) { return ranked }
  ranked + [row_for(reading, reading.meant, nearness.cost(reading.typed, reading.meant))]
}

fn describe(step: Step) -> Text {
  what = match step {
    :press(typed, meant) => "{typed.name} for {meant.name}"
    :missing(letter) => "missing {letter.name}"
    :extra(letter) => "extra {letter.name}"
  }

  "{what} ({step.cost()})"
}

fn verdict(reading: Reading) -> Text {
  (first, second) = (reading.ranking[0], reading.ranking[1])
  winner = written(first.word)
  if first.cost < second.cost {
    "“{winner}” won outright, by {second.cost - first.cost}."
  } else if first.staleness < second.staleness {
    "A tie. It went to “{winner}”, which you’d used most recently."
  } else {
    "A tie between words you hadn’t used. “{winner}” comes first in the alphabet."
  }
}

table verb(is_peek: Bool, is_unchanged: Bool) -> Str {
  true  | true  => "would stay"
  true  | false => "would become"
  false | true  => "stayed"
  false | false => "became"
}

pub view Ranking(
  reading: Reading,
  heading: Str,
  is_peek: Bool = false,
  hindsight: Spelling? = none,
) {
  live columns = [
    data_table.column("word", "Word", sortable: false),
    data_table.column("reasons", "Why", sortable: false),
    data_table.column("cost", "Cost", sortable: false, numeric: true),
  ]
  live table = data_table.table(rows(reading), row => row.word, @columns)

  <section class="panel ranking" class.right={reading.is_right()}>
    <p class="eyebrow">{heading}</p>
    <h2>
      "“{written(reading.typed)}” {verb(is_peek, reading.typed == reading.correction())} "
      <em>{written(reading.correction())}</em>
    </h2>
    <p class="verdict">{verdict(reading)}</p>
    <data_table.Table table={@table} label="The nearest words" cards={false}>
      view cell(row, field) {
        match field {
          "word" => {
            <strong>{row.word}</strong>
            if row.is_meant { " " <span class="badge success">"meant"</span> }
          }
          "reasons" => <span class="reasons">{row.reasons}</span>
          else => <strong>{row.cost}</strong>
        }
      }
    </data_table.Table>
    if hindsight is some(rescue) {
      <p class="hindsight">"“{written(rescue)}” would have got you “{written(reading.meant)}”."</p>
    }
  </section>
}
