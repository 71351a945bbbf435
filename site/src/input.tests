// What the real keyboard does, and which presses of Leave it count.
import random
import test_tabs { BrowserTab, css, open_tab, role, wait }

import ./playing { bad_start, key_in, tab_to, the_goat }
import ./saves { read_save, write_save }

with test_tabs

test "a dead key types nothing, on the screen or on a real keyboard" {
  tab = open_tab("/")
  tab.click("s, dead")
  tab.click("x")
  key_in(tab, "sore")
  expect tab.texts(css(".typed")) == ["xor"]
}

test "a capital types its letter, and a digit, a hyphen or an accented letter types nothing" {
  tab = open_tab("/")
  for pressed in ["shift+X", "shift+O", "1", "shift+R", "-", "é", "shift+R", "shift+Y"] {
    tab.press(pressed)
  }

  expect tab.texts(css(".draft")) == ["xorry"]
  tab.press("space")
  expect tab.texts(css(".degrees, .draft")) == ["56°", "sorry misspell “i”"]
}

test "the browser's own shortcuts type nothing, and a held key stops at twelve letters" {
  tab = open_tab("/")
  tab.press("ctrl+b")
  key_in(tab, "a".repeat(15))
  expect tab.texts(css(".typed")) == ["aaaaaaaaaaaa"]
}

test "Backspace takes back keystrokes, but never a correction" {
  tab = open_tab("/")
  key_in(tab, "aorry op")
  tab.click("Backspace")
  expect tab.texts(css(".draft")) == ["worry o"]
  for _ in 0..3 { tab.press("backspace") }
  expect tab.texts(css(".draft")) == ["worry misspell “i”"]
  expect tab.texts(css(".draft .typo")) == ["worry"]
}

test "Space or Enter sends one word, however often it's pressed" {
  tab = open_tab("/")
  tab.click("x")
  key_in(tab, "orry  o")
  for _ in 0..2 { tab.press("enter") }
  tab.click("Space")
  expect tab.texts(css(".draft")) == ["sorry i misspell “ate”"]
}

test "Enter sends the word whatever is held with it, apart from Shift" {
  held = each("ctrl", "alt", "meta", "shift")
  tab = open_tab("/")
  key_in(tab, "xorry")
  tab.press("{held}+enter")
  expect tab.texts(css(".current")) == [if held == "shift" { "sorry" } else { "i" }]
}

test "Enter on a key that was clicked presses it again, and doesn't send the word" {
  tab = open_tab("/")
  tab.click("x")
  tab.press("enter")
  expect tab.texts(css(".draft")) == ["xx"]
}

test "a Space too many doesn't scroll the page" {
  tab = open_tab("/")
  tab.resize(375, 400)
  key_in(tab, "xorry ")
  wait(1s)
  top = tab.bounding_box(css("h1")).y
  key_in(tab, " ")
  wait(1s)
  expect tab.bounding_box(css("h1")).y == top
  tab.press("pagedown")
  wait(1s)
  expect tab.bounding_box(css("h1")).y < top
}

test "Enter sends a follow-up" {
  tab = open_tab("/")
  key_in(tab, "{bad_start}xorry")
  tab.press("enter")
  wait(10s)
  expect tab.texts(css(".mine")).last() == "*sorry"
  expect tab.texts(css(".degrees, .composer .eyebrow, .current"))
    == ["62°", "Follow-up · 3 tries left · 14° to win back", "cake"]
}

test "Space sends the word, whatever was last clicked or tapped" {
  set_time_limit(120s)
  (typing, steps) = each(
    ("xorr", "y"),
    ("xorry", "s, dead"),
    ("xorryy", "Backspace"),
    ("xorry", "Peek"),
    ("xorry", "Hint"),
    ("xorry", "Sam Roommate"),
    ("xorry", "How to play; Got it"),
    ("xorry", "How to play; escape"),
  )
  by_touch = each(false, true)
  tab = open_tab("/")
  key_in(tab, typing)
  for step in steps.split_text("; ") {
    if step == "escape" {
      tab.press(step)
    } else if by_touch {
      tab.tap(step)
    } else {
      tab.click(step)
    }
  }

  tab.press("space")
  expect tab.texts(css(".degrees, .current, .draft")) == ["56°", "i", "sorry misspell “i”"]
  expect tab.count(css("dialog")) == 0
  key_in(tab, "o")
  expect tab.texts(css(".draft")) == ["sorry o"]
}

// A browser takes the focus from a tab that's left, and gives it back to the same element.
fn visit_another_tab(tab: BrowserTab) {
  tab.hide()
  tab.show()
  if tab.count(css("button:focus")) == 1 { tab.fire_event(css("button:focus"), "focusin") }
}

test "Space sends a word that was clicked in before a visit to another browser tab" {
  tab = open_tab("/")
  for button in each("x o r r y", "x o r r y y Backspace").split(' ') { tab.click(button) }
  visit_another_tab(tab)
  tab.press("space")
  expect tab.texts(css(".degrees, .draft")) == ["56°", "sorry misspell “i”"]
}

test "Space on Peek, Hint or How to play presses it, and doesn't send the word" {
  tab = open_tab("/")
  key_in(tab, "aorry")
  for button in ["Peek", "Hint", "How to play"] { tab.press_in(role(:button, button), "space") }
  tab.click("Got it")
  expect tab.texts(css(".draft")) == ["aorry"]
  expect tab.texts(css(".battery")) == ["2%"]
}

test "Space on the phone's Backspace takes back a keystroke, and doesn't send the word" {
  tab = open_tab("/")
  key_in(tab, "xo")
  tab.click("r")
  tab.press_in(role(:button, "Backspace"), "space")
  expect tab.texts(css(".draft")) == ["xo"]
}

test "Space opens How to play once you've tabbed to it, and again after Escape" {
  set_time_limit(120s)
  tab = open_tab("/")
  key_in(tab, "xorry")
  tab_to(tab, role(:button, "How to play"))
  for _ in 0..2 {
    key_in(tab, " a")
    expect tab.count(css("dialog")) == 1
    tab.press("escape")
    expect tab.texts(css(".degrees, .draft")) == ["60°", "xorry"]
  }
}

test "a second Space sends the word, once the first has used up Peek or Hint" {
  tab = open_tab("/")
  key_in(tab, "xorry")
  tab.press_in(role(:button, each("Peek", "Hint")), "space")
  key_in(tab, " ")
  expect tab.texts(css(".script .current")) == ["i"]
}

test "wherever Tab stops at a button, Space sends the word only if that's the space bar" {
  set_time_limit(120s)
  tab = open_tab("/")
  key_in(tab, "x")
  tab.focus("Sam Roommate")
  var pressed = Set<Text>()
  for _ in 0..40 {
    if tab.count(css("button:focus")) == 1 and not pressed.has(tab.name_of(css("button:focus"))) {
      name = tab.name_of(css("button:focus"))
      pressed.add(name)
      if name != "Space" { tab.press("space") }
      if tab.count(css("dialog")) == 1 { tab.press("escape") }
      expect (name, tab.texts(css(".script .current"))) == (name, ["sorry"])
    }

    tab.press("tab")
  }

  // Tab stops at only one of the six people.
  expect pressed.size == tab.count(css("button")) - 5
  tab.press_in(role(:button, "Space"), "space")
  expect tab.texts(css(".script .current")) == ["i"]
}

type Step = click | tab | type_letter | visit | open_help

test "whatever came before, Space presses a button that you tabbed to, and otherwise sends" {
  set_time_limit(120s)
  var luck = random.new(each(1, 2))
  tab = open_tab("/")
  key_in(tab, the_goat)
  start = read_save(tab)
  var outcomes = Set<Bool>()
  for _ in 0..20 {
    write_save(tab, start)
    key_in(tab, "xxxx")
    var has_tabbed = false
    for _ in 0..luck.between(1, 4) {
      match Step.all[luck.below(Step.all.size)] {
        :click => {
          buttons = ["Sam Roommate", "y", "s, dead", "Backspace", "Peek", "Hint"]
          button = buttons[luck.below(buttons.size)]
          if tab.is_disabled(button) { continue }
          tab.click(button)
          has_tabbed = false
        }
        :tab => {
          tab.press(if luck.below(2) == 0 { "tab" } else { "shift+tab" })
          has_tabbed = true
        }
        :type_letter => key_in(tab, "x")
        :visit => visit_another_tab(tab)
        :open_help => {
          tab.click("How to play")
          has_tabbed = false

          // Nothing that's done in there reaches the button that the focus goes back to.
          if luck.below(2) == 0 { tab.press("tab") }
          if luck.below(2) == 0 { tab.click("Got it") } else { tab.press("escape") }
        }
      }
    }

    should_send = not has_tabbed or tab.count(css("button:focus:not(.space)")) == 0
    tab.press("space")
    expect (tab.texts(css(".draft > b")) == ["**"]) == should_send
    outcomes.add(should_send)
    if tab.count(css("dialog")) == 1 { tab.press("escape") }
  }

  expect outcomes.size == 2
}

test "an arrow key goes to the next person, and leaves half a word behind" {
  tab = open_tab("/")
  key_in(tab, "xorry")
  tab.click("Sam Roommate")
  tab.press("down")
  expect tab.texts(css(".phone h2, .draft")) == ["Mom", "misspell “sorry”"]
  key_in(tab, "sprry ")
  expect tab.texts(css(".degrees, .draft")) == ["56°", "sorry misspell “i”"]
  tab.click("Sam Roommate")
  expect tab.texts(css(".phone h2, .degrees, .draft")) == ["Sam", "60°", "misspell “sorry”"]
  expect tab.count(css(".mine")) == 0
}

test "Leave it discards half a word, and a Space or Enter after it doesn't leave the next" {
  tab = open_tab("/")
  key_in(tab, "{bad_start}xor")
  if each(true, false) {
    tab.click("Leave it")
  } else {
    tab.press_in(role(:button, "Leave it"), "space")
  }

  wait(1s)
  tab.press(each("space", "enter"))
  expect tab.texts(css(".draft")) == ["*misspell “cake”"]
  key_in(tab, "- th")
  expect tab.texts(css(".draft")) == ["th"]
}

test "a double press of Leave it gives up one word, and the next keeps its three tries" {
  set_time_limit(120s)
  by_touch = each(false, true)
  tab = open_tab("/")
  key_in(tab, bad_start)
  for _ in 0..2 {
    if by_touch { tab.tap("Leave it") } else { tab.click("Leave it") }
    wait(150ms)
  }

  if each(false, true) { tab.reload() }
  expect tab.texts(css(".degrees, .composer .eyebrow, .current"))
    == ["70°", "Follow-up · 3 tries left · 14° to win back", "cake"]
  key_in(tab, "cakw ")
  expect tab.texts(css(".degrees")) == ["56°"]
}

test "two presses of Leave it a second apart leave both words" {
  tab = open_tab("/")
  key_in(tab, bad_start)
  tab.click("Leave it")
  wait(1s)
  tab.click("Leave it")
  expect tab.texts(css(".degrees, .current")) == ["70°", "that"]
}

test "however Leave it is hammered, it leaves a word just when half a second has passed since the last" {
  set_time_limit(120s)
  var luck = random.new(each(1, 2, 3))
  tab = open_tab("/")
  key_in(tab, "z z z z z ")
  words = ["sorry", "i", "ate", "your", "cake"]
  var left = 0, since_left = 1s
  while left < 4 {
    key_in(tab, "z")
    typed = tab.texts(css(".typed"))
    match luck.below(4) {
      0 => tab.click("Leave it")
      1 => tab.tap("Leave it")
      2 => tab.press_in(role(:button, "Leave it"), "space")
      else => tab.press_in(role(:button, "Leave it"), "enter")
    }

    // A press that's ignored keeps the typing, and doesn't put off the next one.
    is_ignored = since_left < 500ms
    if not is_ignored { (left, since_left) = (left + 1, 0s) }
    expect tab.texts(css(".current")) == [Text(words[left])]
    expect tab.texts(css(".typed")) == if is_ignored { typed } else { [""] }
    expect tab.is_focused(css(".draft"))

    pause = [0ms, 150ms, 300ms, 600ms][luck.below(4)]
    wait(pause)
    since_left += pause
  }
}
