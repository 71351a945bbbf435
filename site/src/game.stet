// The page's state.
import ./conversation { Conversation, Reading }
import ./keys { Key, Spelling }
import ./stories { Contact, story_of }

// The longest built-in word has eight letters, so nothing useful is longer than this.
const max_typed = 12

pub var contact = Contact.sam
pub var chat = Conversation(story_of(:sam), 2)

// The keystrokes that the phone hasn't corrected yet.
pub var typed: Spelling = []

pub live meant = @chat.next_word()
pub live dead = @chat.keyboard.dead
pub live is_over = @meant is none

// The correction whose runners-up are on show.
pub live inspected: Reading? = if @is_peeking { @chat.peek_at(@typed) } else { @chat.sent.last() }
pub live is_peeking = @chat.peek_at(@typed) is not none

pub fn press(letter: Key) {
  if @is_over or @dead.has(letter) or @typed.size >= max_typed { return }
  @typed.push(letter)
}

pub fn erase() { _ = @typed.pop() }

pub fn send() {
  @chat.play(:send(@typed))
  @typed = []
}

pub fn peek() { @chat.play(:peek(@typed)) }

pub fn ask_for_hint() { @chat.play(:hint) }
