// The instructions, and the button that opens them in a dialog.
import icons { Icon }
import widgets/dialog

import ./conversation { full_battery, hint_drain, max_tries, peek_drain }
import ./dictionary
import ./nearness { extra_cost, missing_cost }
import ./shield

pub view HowToPlay() {
  var is_open = false

  fn open() {
    @is_open = true

    // Got it has the focus, so the browser would start at the bottom.
    Window.scroll("instructions", 0, 0)
  }

  // The dialog hears each click after it has had its effect. One on Got it or the backdrop has
  // closed it by then, which may have left the ending's buttons under the finger.
  fn shield_if_closed(click: PointerEvent) {
    if not @is_open { shield.cover_if_over(click) }
  }

  <button class="ghost help" on.click={open()}>
    <Icon name={icons.info}/>"How to play"
  </button>
  if @is_open {
    <dialog.Dialog
      id="instructions"
      class="panel"
      aria-label="Instructions"
      on.close={@is_open = false}
      on.click={shield_if_closed(event)}
    >
      <Instructions/>
      <button class="primary" on.click={@is_open = false}>"Got it"</button>
    </dialog.Dialog>
  }
}

// These are also beside the phone, until there's a correction to show there.
pub view Instructions() {
  <p class="eyebrow">"How to play"</p>
  <h2>"Make the right mistakes"</h2>
  <p>
    "Some keys are dead, so type something close and press space. "
    "The phone swaps it for the built-in word that costs least, and sends that, right or wrong."
  </p>
  <ul class="prices">
    <li><b>"1"</b> " for each key you’re off by"</li>
    <li><b>{missing_cost}</b> " for a missing letter"</li>
    <li><b>{extra_cost}</b> " for an extra letter"</li>
  </ul>
  <p>
    "A tie goes to the word you used most recently, and then to the alphabet. "
    "You’re warned of the likeliest lookalikes, but the phone knows {dictionary.words.size.with_commas()} words."
  </p>
  <p>
    "Once a message is out, you get {max_tries} tries to " <b>"follow up"</b>
    " each wrong word, as in “*cake”, through the same autocorrect. "
    "A right one wins back the degrees that the wrong word added, but a wrong one adds its own for good. "
    "Miss all {max_tries}, and you may wear out a key that you pressed, the most hammered first. "
    <b>"Leave it"</b>
    " gives the word up. You’re only forgiven if every word was right the first time."
  </p>
  <p>
    "Not sure? You have {full_battery}% battery to spare. "
    <b>"Peek"</b> " shows what would be sent for {peek_drain}%, and "
    <b>"Hint"</b> " gives you a winning typo for {hint_drain}%. There always is one."
  </p>
}
