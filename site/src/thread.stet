// The speech bubbles.
import ./conversation { Reading }
import ./game
import ./keys { written }
import ./transcript

const typing_time = 800ms

pub view Thread() {
  live bubbles = transcript.bubbles(game.contact, game.chat)
  var shown = @bubbles.size

  // Their replies arrive one by one. That's only for show, and never holds up your typing.
  task reveal_bubbles {
    restart on @bubbles.size

    while @bubbles.get(@shown) is some(next) {
      if next is :theirs(_) { await sleep(typing_time) }
      @shown += 1
    }
  }

  <div class="thread" role="log" aria-label="Messages" tabindex="0" follow={game.chat.turns}>
    <ol>
      for at, bubble in @bubbles[..min(@shown, @bubbles.size)] key at {
        match bubble {
          :theirs(text) => <li class="bubble theirs">{text}</li>
          :mine(message) => <li class="bubble mine"><Words message={message}/></li>
          :follow_up(word) => <li class="bubble mine">
            <span class.typo={not word.reading.is_right()}>{word.starred()}</span>
          </li>
          :notice(text) => <li class="aside">{text}</li>
        }
      }
      if @shown < @bubbles.size {
        <li class="bubble typing" aria-hidden="true"><i></i><i></i><i></i></li>
      }
    </ol>
  </div>
}

// Corrected words, with a squiggle under each one that you didn't mean.
pub view Words(message: [Reading]) {
  for at, reading in message key at {
    <span class.typo={not reading.is_right()}>{written(reading.correction())}</span>
    " "
  }
}
