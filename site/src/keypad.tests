import random
import test_tabs { BrowserTab, css, open_tab, role }

import ./playing { key_in, tab_to, the_goat }
import ./saves { read_save, write_save }

with test_tabs

// A browser takes the focus from a tab that's left, and gives it back to the same element.
fn visit_another_tab(tab: BrowserTab) {
  tab.hide()
  tab.show()
  if tab.count(css("button:focus")) == 1 { tab.fire_event(css("button:focus"), "focusin") }
}

test "Space sends the word after a click on How to play or on Sam" {
  tab = open_tab("/")
  key_in(tab, "xorry")
  for step in each("How to play, Got it", "How to play, escape", "Sam Roommate").split_text(", ") {
    if step == "escape" { tab.press(step) } else { tab.click(step) }
  }

  tab.press("space")
  expect tab.texts(css(".degrees, .draft")) == ["56°", "sorry misspell “i”"]
  expect tab.count(css("dialog")) == 0
}

test "Space sends a word that was clicked in before a visit to another browser tab" {
  tab = open_tab("/")
  for button in each("x o r r y", "x o r r y y Backspace").split(' ') { tab.click(button) }
  visit_another_tab(tab)
  tab.press("space")
  expect tab.texts(css(".degrees, .draft")) == ["56°", "sorry misspell “i”"]
}

test "Space opens How to play once you've tabbed to it, and again after Escape" {
  set_time_limit(120s)
  tab = open_tab("/")
  key_in(tab, "xorry")
  tab_to(tab, role(:button, "How to play"))
  for _ in 0..2 {
    key_in(tab, " a")
    expect tab.count(css("dialog")) == 1
    tab.press("escape")
    expect tab.texts(css(".degrees, .draft")) == ["60°", "xorry"]
  }
}

type Step = click | tab | type_letter | visit | open_help

test "whatever came before, Space presses a button that you tabbed to, and otherwise sends" {
  set_time_limit(120s)
  var luck = random.new(each(1, 2))
  tab = open_tab("/")
  key_in(tab, the_goat)
  start = read_save(tab)
  var outcomes = Set<Bool>()
  for _ in 0..20 {
    write_save(tab, start)
    key_in(tab, "xxxx")
    var has_tabbed = false
    for _ in 0..luck.between(1, 4) {
      match Step.all[luck.below(Step.all.size)] {
        :click => {
          buttons = ["Sam Roommate", "y", "s, dead", "Backspace", "Peek", "Hint"]
          button = buttons[luck.below(buttons.size)]
          if tab.is_disabled(button) { continue }
          tab.click(button)
          has_tabbed = false
        }
        :tab => {
          tab.press(if luck.below(2) == 0 { "tab" } else { "shift+tab" })
          has_tabbed = true
        }
        :type_letter => key_in(tab, "x")
        :visit => visit_another_tab(tab)
        :open_help => {
          tab.click("How to play")
          has_tabbed = false

          // Nothing that's done in there reaches the button that the focus goes back to.
          if luck.below(2) == 0 { tab.press("tab") }
          if luck.below(2) == 0 { tab.click("Got it") } else { tab.press("escape") }
        }
      }
    }

    should_send = not has_tabbed or tab.count(css("button:focus:not(.space)")) == 0
    tab.press("space")
    expect (tab.texts(css(".draft > b")) == ["**"]) == should_send
    outcomes.add(should_send)
    if tab.count(css("dialog")) == 1 { tab.press("escape") }
  }

  expect outcomes.size == 2
}
