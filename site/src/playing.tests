// Helpers for the page tests.
import test_tabs { BrowserTab }

// Two whole apologies to Sam. The clumsy one sends "worry" and "goat".
pub const flawless = "xorry o atw your cakw that waz rhdw of mw o wkll nakw yoj anothwr "
pub const clumsy = "aorry o atw your goat that waz rhdw of mw o wkll nakw yoj anothwr "

pub const flawless_to_mom = "sprry u musswd ypur paryy ypu arw ygw bdsy mprywr u ppvw ypu sp mucy "

// Presses the real keyboard's key for each letter and space.
pub fn key_in(tab: BrowserTab, text: Str) {
  for letter in text.chars {
    tab.press(if letter == ' ' { "space" } else { "{letter}" })
  }
}
