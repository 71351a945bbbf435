// Helpers for tests that play a conversation, on the page or off it.
import test_tabs { BrowserTab, css, open_blank_tab, wait }

import ./conversation { Conversation, Move }
import ./keys { Key, spell }
import ./stories { story_of }

// Winning typos for Sam's first try. Each of these ends with a space.
pub const first_five = "xorry o atw your cakw "
pub const first_ten = "{first_five}that waz rhdw of mw "
pub const first_fourteen = "{first_ten}o wkll nakw yoj "
pub const flawless = "{first_fourteen}anothwr "
pub const good_rest = flawless.replace(first_five, "")

// Two ways for the first message to go wrong. Both send "goat", and the bad start "worry" too.
pub const the_goat = "xorry o atw your goat "
pub const bad_start = "aorry o atw your goat "

// A whole apology that leaves those two wrong words.
pub const clumsy = "{bad_start}- - {good_rest}"

pub const flawless_to_mom = "sprry u musswd ypur paryy ypu arw ygw bdsy mprywr u ppvw ypu sp mucy "

// Presses the real keyboard's key for each letter and space. A dash and its space click Leave it,
// after a pause so that it's no double click.
pub fn key_in(tab: BrowserTab, text: Str) {
  for letter in text.replace("- ", "-").chars {
    match letter {
      '-' => {
        wait(500ms)
        tab.click("Leave it")
      }
      ' ' => tab.press("space")
      else => tab.press("{letter}")
    }
  }
}

// Sends each word, and leaves the word on offer for each dash.
pub fn play_out(edit conversation: Conversation, typing: Str) {
  for word in typing.words() {
    conversation.play(if word == "-" { :leave } else { :send(spell(word)) })
  }
}

// Without wear, a conversation goes as it does in a save from before keys wore out.
pub fn play_with(edit conversation: Conversation, move: Move, has_wear: Bool) {
  if has_wear { conversation.play(move) } else { conversation.play_without_wear(move) }
}

// Sam's first try. On this phone, E, S and I die first, then U, and then B.
pub fn with_sam(typing: Str) -> Conversation {
  var conversation = Conversation(story_of(:sam), 2)
  play_out(edit conversation, typing)
  conversation
}

// The keys that aren't dead, in the order of `among`.
pub fn working_keys(conversation: Conversation, among: [Key] = Key.all) -> List<Key> {
  among.filter(letter => not conversation.keyboard.dead.has(letter))
}

// Three messages of nothing but `typo`, with each of the wrong words left.
pub fn hopeless(typo: Str) -> Text { ("{typo} ".repeat(5) + "- ".repeat(5)).repeat(3) }

pub fn open_touch_screen(width: Int, height: Int) -> BrowserTab {
  tab = open_blank_tab()
  tab.add_touch_screen()
  tab.resize(width, height)
  tab.visit("/")
  tab
}

// Taps or clicks a point of the window, whatever is there.
pub fn press_at(tab: BrowserTab, x: F64, y: F64, by_touch: Bool = true) {
  layer = css(if tab.count(css("dialog")) == 1 { "dialog" } else { "html" })
  box = tab.bounding_box(layer)
  if by_touch {
    tab.finger_down(layer, x - box.x, y - box.y)
    tab.finger_up()
  } else {
    tab.point_at(layer, x - box.x, y - box.y)
    tab.pointer_down()
    tab.pointer_up()
  }
}

// Presses Tab, at least once, until the target has the focus.
pub fn tab_to(tab: BrowserTab, target: Str) {
  for _ in 0..60 {
    tab.press("tab")
    if tab.is_focused(target) { return }
  }

  panic("Tab never reached {target}")
}
