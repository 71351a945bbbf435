// The page's state.
import storage

import ./conversation { Attempt, Conversation, Move, Reading, SentWord }
import ./keys { Key, Spelling }
import ./progress { Progress }
import ./stories { Contact }
import ./temper

// The longest built-in word has eight letters, so nothing useful is longer than this.
const max_typed = 12

live saved = storage.slot("apologies", Progress(), on.outside_change: catch_up())
pub live best_endings = @saved.value.best_endings

pub var contact: Contact = @saved.value.last_opened
pub var chat: Conversation = @saved.value.resume(@contact)

// The seed and moves behind `chat`. They can differ from the save, since a frozen tab doesn't hear
// what other tabs do.
var attempt: Attempt = @saved.value.attempt_with(@contact)

// This changes whenever another conversation takes the screen, so that its views can start over.
pub var sitting = 0

// The keystrokes that the phone hasn't corrected yet.
pub var typed: Spelling = []

pub live meant = @chat.next_word()
pub live dead = @chat.keyboard.dead
pub live is_over = @meant is none

pub live outbox = @chat.outbox()

// The word that was picked from the damage report, if any.
var picked: SentWord? = none

// The word whose runners-up are on show, unless you're peeking. While one is on offer, that's the
// latest try at it.
pub live inspected_word: SentWord? = if @picked is not none {
  @picked
} else if @chat.offer() is some(place) {
  @outbox.last_where(word => word.place == place) else panic("only a sent word is offered")
} else {
  @outbox.last()
}

pub live peeked: Reading? = @chat.peek_at(@typed)
pub live is_peeking = @peeked is not none

// The correction whose runners-up are on show.
pub live inspected_reading: Reading? = if @is_peeking { @peeked } else { @inspected_word?.reading }

pub fn press(letter: Key) {
  if @is_over or @dead.has(letter) or @typed.size >= max_typed { return }
  @typed.push(letter)
}

pub fn erase() { _ = @typed.pop() }

pub fn send() {
  play(:send(@typed))
  @typed = []
}

pub fn leave() {
  play(:leave)
  @typed = []
}

pub fn peek() { play(:peek(@typed)) }

pub fn ask_for_hint() { play(:hint) }

pub fn inspect(word: SentWord) { @picked = word }

fn play(move: Move) {
  if not @chat.allows(move) { return }
  @chat.play(move)

  (recipient, shown) = (@contact, @attempt)
  ending = temper.ending(@chat)
  is_recorded = @saved.change(it => {
    if not it.record_move(recipient, shown, move) { return false }
    if ending is some(reached) { it.record_ending(recipient, reached) }
    true
  })

  if is_recorded { @attempt = shown.followed_by(move) } else { show_saved() }
}

pub fn open(recipient: Contact) {
  if recipient == @contact { return }
  @saved.change(it => it.last_opened = recipient)
  @contact = recipient
  show_saved()
}

// Starts the conversation over, with the dead keys drawn afresh.
pub fn try_again() {
  (recipient, shown, seed) = (@contact, @attempt, u32(Random.below(1_000_000)))
  @saved.change(it => it.start_over(recipient, shown, seed))
  show_saved()
}

// Another tab has saved something, which may or may not be about this conversation.
fn catch_up() {
  if @saved.value.attempt_with(@contact) != @attempt { show_saved() }
}

fn show_saved() {
  @attempt = @saved.value.attempt_with(@contact)
  @chat = @saved.value.resume(@contact)
  @typed = []
  @picked = none
  @sitting += 1
}
