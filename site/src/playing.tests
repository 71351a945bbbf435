// Helpers for the page tests.
import test_tabs { BrowserTab }

// Presses the real keyboard's key for each letter and space.
pub fn key_in(tab: BrowserTab, text: Str) {
  for letter in text.chars {
    tab.press(if letter == ' ' { "space" } else { "{letter}" })
  }
}
