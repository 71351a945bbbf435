// What each key press does, and where the focus goes afterward. Presses of the phone's letters and
// of Leave it come here too. While How to play is open, no key does.
import browser

import ./game
import ./keys { Key }

// The composer's line of typing. It has the focus while you type.
pub const draft_id = "draft"

const double_press_ms = 500.0

// The key that was just pressed, which lights up or, if it's dead, rattles.
pub var struck: Key? = none

// What was last clicked or tapped, unless the keyboard has moved the focus since. The focus's own
// events can't tell, since a browser also hands it back after a dialog or a visit to another tab.
var clicked: Node? = none

// The time stamp of the press that last left a word.
var left_at: F64? = none

// This hears a key wherever the focus is. Any that it doesn't take is left to the browser.
pub fn hear_key(event: KeyEvent) {
  if event.ctrl or event.meta or event.alt or game.is_over { return }
  match event.key {
    "Tab" => {
      @clicked = none
      return
    }
    "Backspace" => game.erase()
    "?" => game.peek()
    // With nothing to send, Space is left to press whichever button has the focus.
    " " if not game.typed.is_empty() and not is_on_tabbed_button() => game.send()
    else => strike(Key.from_name(event.key.lower_ascii()) else return)
  }

  event.prevent_default()
  focus_draft()
  @clicked = none
}

// While the draft has the focus, this hears a key before `hear_key` does.
pub fn hear_key_in_draft(event: KeyEvent) {
  if event.shift { return }
  match event.key {
    // Anywhere else, Enter is for pressing the button that has the focus.
    "Enter" => game.send()
    // `hear_key` passes over a Space that has nothing to send, and the browser would scroll by it.
    " " => event.prevent_default()
    else => {}
  }
}

// Types a letter, whether its key was a real one or the phone's.
pub action strike(letter: Key) {
  restart if running

  game.press(letter)
  @struck = letter
  await sleep(200ms)
  @struck = none
}

pub fn press_leave(press: PointerEvent) {
  // The second half of a double press would give up a word that hasn't been seen on offer. It's
  // timed by its stamp, since it may have had to wait while the first was worked out.
  is_double = @left_at is some(earlier) and press.time_stamp - earlier < double_press_ms
  if not is_double {
    game.leave()
    @left_at = press.time_stamp
  }

  focus_draft()
}

// Otherwise the next Enter or Space would press the last button again, even if that's Leave it.
fn focus_draft() {
  if not game.is_over { Window.focus(draft_id) }
}

pub fn hear_click(event: PointerEvent) {
  @clicked = browser.event_of(event.handle)?.target?.as<Node>()
}

// Someone who has tabbed to a button expects Space to press it. A click gives a button the focus
// too, but whoever clicked it still expects Space to send.
fn is_on_tabbed_button() -> Bool {
  button = document.query_selector("button:focus") else return false
  last = @clicked else return true

  // If what was clicked has gone, as Got it does, the focus was only handed on.
  last.is_connected and not button.contains(last)
}
