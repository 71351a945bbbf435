// The panels beside the phone, which show how its autocorrect thinks.
import ./aim { Aim }
import ./conversation { SentWord, full_battery, hint_drain, max_tries, peek_drain }
import ./dictionary
import ./game
import ./nearness { extra_cost, missing_cost }
import ./ranking { Ranking }
import ./report { Report }

pub view Workbench() {
  <div class="workbench">
    if game.is_over { <Report/> }
    if game.peeked is some(reading) {
      <Ranking reading={reading} heading="Just a peek" is_peek={true}/>
    } else if game.inspected_word is some(word) {
      <Correction word={word}/>
    } else {
      <section class="panel"><Instructions/></section>
    }
    if game.meant is some(meant) { <Aim meant={meant}/> }

    // The word on offer may have taken the place of the one that you've just sent.
    if game.chat.offer() is some(offered)
        and game.outbox.last() is some(latest)
        and latest.place != offered {
      <Correction word={latest}/>
    }
  </div>
}

view Correction(word: SentWord) {
  heading = if word.place == game.chat.offer() {
    "The word on offer"
  } else {
    "What autocorrect did"
  }

  <Ranking reading={word.reading} heading={heading} hindsight={game.chat.hindsight(word)}/>
}

pub view Instructions() {
  <p class="eyebrow">"How to play"</p>
  <h2>"Make the right mistakes"</h2>
  <p>
    "Some keys are dead, so type something close and press space. "
    "The phone swaps it for the built-in word that costs least, and sends that, right or wrong."
  </p>
  <ul class="prices">
    <li><b>"1"</b> " for each key you’re off by"</li>
    <li><b>{missing_cost}</b> " for a missing letter"</li>
    <li><b>{extra_cost}</b> " for an extra letter"</li>
  </ul>
  <p>
    "A tie goes to the word you used most recently, and then to the alphabet. "
    "You’re warned of the likeliest lookalikes, but the phone knows {dictionary.words.size.with_commas()} words."
  </p>
  <p>
    "Once a message is out, you get {max_tries} tries to " <b>"follow up"</b>
    " each wrong word, as in “*cake”, through the same autocorrect. "
    "A right one wins back the degrees that the wrong word added, but a wrong one adds its own for good. "
    "Miss all {max_tries}, and you may wear out a key that you pressed, the most hammered first. "
    <b>"Leave it"</b>
    " gives the word up. You’re only forgiven if every word was right the first time."
  </p>
  <p>
    "Not sure? You have {full_battery}% battery to spare. "
    <b>"Peek"</b> " shows what would be sent for {peek_drain}%, and "
    <b>"Hint"</b> " gives you a winning typo for {hint_drain}%. There always is one."
  </p>
}
