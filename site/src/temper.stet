// How angry they are, in degrees, and how it all ends.
import ./conversation { Conversation, Reading }
import ./dictionary { Tone }

// Each right word cools them by this much, and they start just hot enough to need every one.
pub const cooling = 4
pub const boiling_point = 100

table heat(tone: Tone) -> Int {
  :plain                        => 8
  :food or :beast               => 14
  :flirty or :rude or :sinister => 20
}

pub fn change(reading: Reading) -> Int {
  claim if reading.is_right() { result == -cooling } else { result > 0 }

  if reading.is_right() { -cooling } else { heat(dictionary.tone_of(reading.sent())) }
}

pub fn at_start(needed: Size) -> Int { needed * cooling }

// Their temper once `sent` has gone out, in an apology of `needed` words.
pub fn after(sent: [Reading], needed: Size) -> Int {
  // It only falls as fast as you'd planned while every word is right.
  claim result >= (needed - sent.size) * cooling
  claim (result == (needed - sent.size) * cooling) == sent.all(reading => reading.is_right())

  var degrees = at_start(needed)
  for reading in sent { degrees += change(reading) }

  degrees
}

pub fn now(conversation: Conversation) -> Int {
  after(conversation.sent, conversation.keyboard.needed.size)
}

// The endings go from best to worst.
pub table Ending | title: Str                  | hearts: Int {
  forgiven       | "Forgiven"                  | 3
  thawing        | "Mostly forgiven"           | 2
  sore           | "Still sore"                | 1
  worse          | "Worse than saying nothing" | 0
  blocked        | "Blocked"                   | 0
}

pub fn ending(sent: [Reading]) -> Ending {
  claim (result == :forgiven) == every reading in sent { reading.ranking[0].word == reading.meant }
  claim (result == :forgiven) == (after(sent, sent.size) == 0)
  claim (result == :blocked) == (after(sent, sent.size) >= 100)

  (start, end) = (at_start(sent.size), after(sent, sent.size))
  if end == 0 { return :forgiven }
  if end >= boiling_point { return :blocked }
  if end > start { return :worse }
  if end > start / 2 { :sore } else { :thawing }
}
