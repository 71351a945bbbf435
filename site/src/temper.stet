// How angry they are, in degrees, and how it all ends.
import ./conversation { Conversation, Reading, SentWord }
import ./dictionary { Tone }

// Each right word cools them by this much, and they start just hot enough to need every one.
pub const cooling = 4
pub const boiling_point = 100

table heat(tone: Tone) -> Int {
  :plain                        => 8
  :food or :beast               => 14
  :flirty or :rude or :sinister => 20
}

pub fn change(reading: Reading) -> Int {
  claim if reading.is_right() { result == -cooling } else { result > 0 }

  if reading.is_right() { -cooling } else { heat(dictionary.tone_of(reading.correction())) }
}

// A right follow-up takes back what the wrong word added, and any other word counts for itself.
pub fn change_by(word: SentWord, originals: [Reading]) -> Int {
  if word.stars > 0 and word.reading.is_right() {
    -change(originals[word.place])
  } else {
    change(word.reading)
  }
}

// What the wrong words among these added.
spec fn heat_of(originals: [Reading]) -> Int { originals.sum(reading => max(0, change(reading))) }

pub fn at_start(needed: Size) -> Int { needed * cooling }

// Their temper once these originals have gone out, in an apology of `needed` words.
pub fn after(originals: [Reading], needed: Size) -> Int {
  // It only falls as fast as you'd planned while every word is right.
  claim result >= (needed - originals.size) * cooling
  claim (result == (needed - originals.size) * cooling)
    == originals.all(reading => reading.is_right())
  claim result
    == (needed - originals.count(reading => reading.is_right())) * cooling + heat_of(originals)

  var degrees = at_start(needed)
  for reading in originals { degrees += change(reading) }

  degrees
}

pub fn now(conversation: Conversation) -> Int {
  spec originals = conversation.originals
  spec needed = conversation.keyboard.needed.size
  claim result
    == after(originals, needed) + conversation.follow_ups.sum(past => {
      if past.reading.is_right() { -change(originals[past.place]) } else { change(past.reading) }
    })

  // Follow-ups can't be farmed. At best, the wrong words add nothing, and only the words that were
  // right the first time cool them.
  claim result >= (needed - originals.count(reading => reading.is_right())) * cooling

  var degrees = after(conversation.originals, conversation.keyboard.needed.size)
  for done, past in conversation.follow_ups {
    // So far, only the heat of words before this one can have been taken back.
    invariant degrees
      >= after(originals, needed)
        - heat_of(originals[..conversation.follow_ups.get(done)?.place else originals.size])

    degrees += change_by(past, conversation.originals)
  }

  degrees
}

// The endings go from best to worst.
pub table Ending | title: Str                  | hearts: Int {
  forgiven       | "Forgiven"                  | 3
  thawing        | "Mostly forgiven"           | 2
  sore           | "Still sore"                | 1
  worse          | "Worse than saying nothing" | 0
  blocked        | "Blocked"                   | 0
}

// There's no ending while a word is still to be sent or on offer.
pub fn ending(conversation: Conversation) -> Ending? {
  spec is_over = conversation.originals.size == conversation.keyboard.needed.size
    and conversation.offer() is none
  claim (result is not none) == is_over
  claim (result == :forgiven)
    == (is_over
      and every reading in conversation.originals { reading.ranking[0].word == reading.meant })
  claim (result == :forgiven) == (is_over and now(conversation) == 0)
  claim (result == :blocked) == (is_over and now(conversation) >= 100)

  if conversation.next_word() is not none { return none }
  (start, end) = (at_start(conversation.originals.size), now(conversation))
  if end == 0 { return :forgiven }
  if end >= boiling_point { return :blocked }
  if end > start { return :worse }
  if end > start / 2 { :sore } else { :thawing }
}
