// The panels beside the phone, which show how its autocorrect thinks.
import ./aim { Aim }
import ./conversation { SentWord }
import ./game
import ./how_to_play { Instructions }
import ./ranking { Ranking }
import ./report { Report }

pub view Workbench() {
  <div class="workbench">
    if game.is_over { <Report/> }
    if game.peeked is some(reading) {
      <Ranking reading={reading} heading="Just a peek" is_peek={true}/>
    } else if game.inspected_word is some(word) {
      <Correction word={word}/>
    } else {
      <section class="panel"><Instructions/></section>
    }
    if game.meant is some(meant) { <Aim meant={meant}/> }

    // The word on offer may have taken the place of the one that you've just sent.
    if game.chat.offer() is some(offered)
        and game.outbox.last() is some(latest)
        and latest.place != offered {
      <Correction word={latest}/>
    }
  </div>
}

view Correction(word: SentWord) {
  heading = if word.place == game.chat.offer() {
    "The word on offer"
  } else {
    "What autocorrect did"
  }

  <Ranking reading={word.reading} heading={heading} hindsight={game.chat.hindsight(word)}/>
}
