// The keys on the screen, and the real ones that work them.
import browser
import icons { Icon }

import ./conversation { hint_drain, peek_drain }
import ./cracks { Cracks }
import ./game
import ./keys { Key, distance }
import ./nearness { missing_cost }

// The key that was just pressed, which lights up or, if it's dead, rattles.
var struck: Key? = none

// What was last clicked or tapped, unless the keyboard has moved the focus since. The focus's own
// events can't tell, since a browser also hands it back after a dialog or a visit to another tab.
var clicked: Node? = none

// The letter to aim for next. The keys round it show their distances if it's dead.
live target: Key? = if game.meant is some(meant) {
  nearness.next_letter(game.typed, meant)
} else {
  none
}

action strike(letter: Key) {
  restart if running

  game.press(letter)
  @struck = letter
  await sleep(200ms)
  @struck = none
}

pub fn hear_click(event: PointerEvent) {
  @clicked = browser.event_of(event.handle)?.target?.as<Node>()
}

// Someone who has tabbed to a button expects Space to press it. A click gives a button the focus
// too, but whoever clicked it still expects Space to send.
fn is_on_tabbed_button() -> Bool {
  button = document.query_selector("button:focus") else return false
  last = @clicked else return true

  // If what was clicked has gone, as Got it does, the focus was only handed on.
  last.is_connected and not button.contains(last)
}

pub fn hear(event: KeyEvent) {
  if event.ctrl or event.meta or event.alt or game.is_over { return }
  match event.key {
    "Tab" => {
      @clicked = none
      return
    }
    "Backspace" => game.erase()
    "?" => game.peek()
    // With nothing to send, Space is left to press whichever button has the focus.
    " " if not game.typed.is_empty() and not is_on_tabbed_button() => game.send()
    else => strike(Key.from_name(event.key.lower_ascii()) else return)
  }

  event.prevent_default()

  // Otherwise Enter or a second Space would press the last button that was clicked.
  if not game.is_over { Window.focus("draft") }
  @clicked = none
}

pub view Keypad() {
  <div class="keypad" role="group" aria-label="Keyboard">
    for letter in Key.all {
      <LetterKey letter={letter}/>
    }
    <Cracks dead={game.dead}/>
    <button class="plain key tool erase" aria-label="Backspace" on.click={game.erase()}>
      <Icon name={icons.delete}/>
    </button>
    <button
      class="plain key tool peek"
      aria-label="Peek"
      disabled={not game.chat.allows(:peek(game.typed))}
      on.click={game.peek()}
    >
      "Peek " <span class="drain">"−{peek_drain}%"</span>
    </button>
    <button
      class="plain key space"
      class.ready={not game.typed.is_empty()}
      aria-label="Space"
      on.click={game.send()}
    >
      if game.typed.is_empty() { "space" } else { "space · no going back" }
    </button>
    <button
      class="plain key tool hint"
      aria-label="Hint"
      disabled={not game.chat.allows(:hint)}
      on.click={game.ask_for_hint()}
    >
      "Hint " <span class="drain">"−{hint_drain}%"</span>
    </button>
  </div>
}

view LetterKey(letter: Key) {
  is_dead = game.dead.has(letter)

  <button
    class="plain key"
    class.dead={is_dead}
    class.target={@target == letter}
    class.struck={@struck == letter}
    style.grid-row="{letter.row + 1}"
    style.grid-column="{letter.column + 1} / span 2"
    aria-label={if is_dead { "{letter.name}, dead" } else { letter.name }}
    on.click={strike(letter)}
  >
    <span class="letter">{letter.name}</span>
    if @target is some(target) and game.dead.has(target) and not is_dead {
      hops = distance(letter, target)

      // Any farther, and it's cheaper to leave the letter out.
      if hops <= missing_cost { <small class.touching={hops == 1}>{hops}</small> }
    }
  </button>
}
