// How much worse you made things.
import ./fever_chart { FeverChart }
import ./game
import ./keys { written }
import ./temper

pub view Report() {
  live final = temper.now(game.chat)
  live put_right = game.chat.follow_ups.count(past => past.reading.is_right())

  <section class="panel report">
    <p class="eyebrow">"Damage report"</p>
    <h2>
      if @final == 0 {
        "You didn’t make it any worse"
      } else {
        "Your typos made it {@final}° worse"
      }
    </h2>
    <p class="summary">
      "{game.chat.originals.count(reading => reading.is_right())} of {game.chat.originals.size} words arrived as meant. "
      if @final > 0 { "You put {@put_right} right. " }
      "{game.contact.title} went from {temper.at_start(game.chat.originals.size)}° to {@final}°."
      if @final > 0 {
        " The dashed line down to 0° is the apology you meant to send."
      }
    </p>
    <FeverChart conversation={game.chat}/>
    <p class="eyebrow">"Pick a word to see what happened"</p>
    <div class="words">
      for index, word in game.outbox key index {
        reading = word.reading

        <button
          class="plain"
          class.wrong={not reading.is_right()}
          class.follow-up={word.stars > 0}
          aria-pressed={game.inspected_word == word}
          on.click={game.inspect(word)}
        >
          if not reading.is_right() { <del>{written(reading.meant)}</del> " " }
          {word.starred()}
        </button>
      }
    </div>
  </section>
}
