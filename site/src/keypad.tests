import test_tabs { BrowserTab, css, open_tab, role }

import ./playing { key_in, tab_to }

with test_tabs

// A browser takes the focus from a tab that's left, and gives it back to the same element.
fn visit_another_tab(tab: BrowserTab) {
  tab.hide()
  tab.show()
  if tab.count(css("button:focus")) == 1 { tab.fire_event(css("button:focus"), "focusin") }
}

test "Space sends the word after a click on How to play or on Sam" {
  tab = open_tab("/")
  key_in(tab, "xorry")
  for step in each("How to play, Got it", "How to play, escape", "Sam Roommate").split_text(", ") {
    if step == "escape" { tab.press(step) } else { tab.click(step) }
  }

  tab.press("space")
  expect tab.texts(css(".degrees, .draft")) == ["56°", "sorry misspell “i”"]
  expect tab.count(css("dialog")) == 0
}

test "Space sends a word that was clicked in before a visit to another browser tab" {
  tab = open_tab("/")
  for button in each("x o r r y", "x o r r y y Backspace").split(' ') { tab.click(button) }
  visit_another_tab(tab)
  tab.press("space")
  expect tab.texts(css(".degrees, .draft")) == ["56°", "sorry misspell “i”"]
}

test "Space opens How to play once you've tabbed to it, and again after Escape" {
  set_time_limit(120s)
  tab = open_tab("/")
  key_in(tab, "xorry")
  tab_to(tab, role(:button, "How to play"))
  for _ in 0..2 {
    key_in(tab, " a")
    expect tab.count(css("dialog")) == 1
    tab.press("escape")
    expect tab.texts(css(".degrees, .draft")) == ["60°", "xorry"]
  }
}
