import random
import test_tabs { BrowserTab, css, wait }

import ./playing { key_in, open_touch_screen, the_goat }

with test_tabs

// How many pixels of the thread are out of sight below it.
fn scrolled_back(tab: BrowserTab) -> F64 {
  (frame, messages) = (tab.bounding_box(css(".thread")), tab.bounding_box(css(".thread ol")))
  max(0.0, messages.y + messages.height - frame.y - frame.height)
}

fn is_in_view(tab: BrowserTab, text: Str) -> Bool {
  (frame, line) = (tab.bounding_box(css(".thread")), tab.bounding_box(css("li", text: text)))
  frame.y <= line.y and line.y + line.height <= frame.y + frame.height
}

fn drag_back(tab: BrowserTab, pixels: F64) {
  tab.finger_down(css(".thread"), 150.0, 10.0)
  tab.finger_move(css(".thread"), 150.0, 10.0 + pixels)
  tab.finger_up()
}

fn open_after_the_goat() -> BrowserTab {
  tab = open_touch_screen(375, 667)
  key_in(tab, the_goat)
  wait(5s)
  tab
}

test "sending brings a scrolled thread down to their answer, but typing and Peek don't" {
  set_time_limit(120s)
  tab = open_after_the_goat()
  drag_back(tab, 40.0)
  key_in(tab, "camw")
  tab.tap("Peek")
  wait(1s)
  expect scrolled_back(tab) > 10.0
  key_in(tab, " ")
  wait(5s)
  expect is_in_view(tab, "*came") and is_in_view(tab, tab.texts(css(".theirs"))[2])

  drag_back(tab, 40.0)
  key_in(tab, "camw camw ")
  wait(10s)
  expect tab.texts(css(".degrees")) == ["82°"]
  for line in ["You wore out your W key.", "It had my NAME on it.", "Your U key died."] {
    expect is_in_view(tab, line)
  }
}

test "Leave it brings a scrolled thread down, and it follows what arrives" {
  set_time_limit(120s)
  tab = open_after_the_goat()
  drag_back(tab, 40.0)
  tab.tap("Leave it")
  wait(5s)
  expect scrolled_back(tab) < 1.0 and is_in_view(tab, "Your U key died.")
}

test "a thread that's scrolled back while they're typing stays there until the next word" {
  set_time_limit(120s)
  tab = open_after_the_goat()
  drag_back(tab, 40.0)
  tab.tap("Leave it")
  drag_back(tab, 400.0)
  expect tab.count(css(".typing")) == 1
  wait(5s)
  expect is_in_view(tab, "Where is my birthday cake.") and not is_in_view(tab, "Your U key died.")
  key_in(tab, "that ")
  wait(1s)
  expect tab.texts(css(".degrees")) == ["54°"] and is_in_view(tab, "Your U key died.")
}

// How many pixels of the thread are out of sight above it.
fn scrolled_past(tab: BrowserTab) -> F64 {
  tab.bounding_box(css(".thread")).y - tab.bounding_box(css(".thread ol")).y
}

type Step = scroll | peek | hint | pause | send | leave

test "the thread is at its end from each word that's sent or left, until you put it elsewhere" {
  set_time_limit(120s)
  var luck = random.new(each(1, 2, 3))
  tab = open_touch_screen(375, 667)
  key_in(tab, "z z z z z ")
  wait(5s)

  // This is none while the thread should be following.
  var put_at: F64? = none
  for _ in 0..40 {
    step = Step.all[luck.below(Step.all.size)]
    match step {
      :scroll if scrolled_past(tab) > 0.0 => {
        pixels = F64(luck.between(30, 200))
        if luck.below(2) == 0 {
          drag_back(tab, pixels)
        } else {
          tab.scroll_by(css(".thread"), 0.0, -pixels)
        }

        expect scrolled_back(tab) > 0.0
        put_at = scrolled_past(tab)
      }
      :peek => key_in(tab, "z?")
      :hint if tab.is_enabled("Hint") => tab.tap("Hint")
      :send => {
        key_in(tab, "{tab.texts(css(".key:not(.dead) .letter"))[0]} ")
        put_at = none
      }
      :leave if tab.is_visible("Leave it") => {
        tab.tap("Leave it")
        put_at = none
      }
      else => wait(2s)
    }

    wait(500ms)
    strayed = if put_at is some(top) {
      (scrolled_past(tab) - top).abs()
    } else {
      scrolled_back(tab)
    }

    expect strayed < 1.0
  }
}
