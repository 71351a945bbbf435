// A conversation as it reads on the screen.
import ./conversation { Conversation, Reading, SentWord }
import ./dictionary { Tone }
import ./keys { Key }
import ./replies { Outcome }
import ./stories { Contact }
import ./temper

pub type Bubble = theirs(Text) | mine(List<Reading>) | follow_up(SentWord) | notice(Text)

// A message appears once its last word has been corrected.
pub fn bubbles(contact: Contact, conversation: Conversation) -> List<Bubble> {
  story = conversation.story
  var thread: List<Bubble> = [:notice(story.scene)]
  var tones_heard = List<Tone>(), outcomes = List<Outcome>()
  for index, exchange in story.exchanges {
    thread.push(:theirs(exchange.prompt))
    lost = conversation.casualties[index]
    if not lost.is_empty() { thread.push(:notice(obituary(lost))) }

    (start, end) = (story.start_of(index), story.start_of(index + 1))
    if conversation.originals.size < end { return thread }
    message = conversation.originals[start..end]
    thread.push(:mine(message))
    thread.push(:theirs(complaint(contact, message, edit tones_heard) else exchange.thanks))
    for past in conversation.follow_ups.filter(word => start <= word.place < end) {
      thread.push(:follow_up(past))
      thread.push(:theirs(comeback(contact, conversation, past, edit outcomes)))
      if past.worn_out is some(worn) {
        thread.push(:notice("You wore out your {worn.name.upper_ascii()} key."))
      }
    }

    if conversation.offer() is some(place) and place < end { return thread }
  }

  ending = temper.ending(conversation) else panic("the apology isn't over")
  thread.push(:theirs(replies.farewell(contact, ending)))
  if ending == :blocked {
    thread.push(:notice("{contact.title} has blocked this number."))
  }

  thread
}

// The words that have been corrected so far in the message that's being typed.
pub fn unfinished_message(conversation: Conversation) -> List<Reading> {
  index = conversation.story.exchange_at(conversation.originals.size) else return []
  conversation.originals[conversation.story.start_of(index)..]
}

fn obituary(lost: [Key]) -> Text {
  var names = lost.map(dead => dead.name.upper_ascii())
  last = names.pop() else panic("no key died")
  if names.is_empty() {
    "Your {last} key died."
  } else {
    "Your {names.join(", ")} and {last} keys died."
  }
}

// They pick on the worst word in a message, if any is wrong.
fn complaint(contact: Contact, message: [Reading], edit tones_heard: List<Tone>) -> Text? {
  worst = try message.max_by(temper.change)
  if worst.is_right() { return none }
  tone = dictionary.tone_of(worst.correction())
  retort = match tones_heard.count(heard => heard == tone) {
    0 => replies.retort(contact, tone)
    1 => replies.weary_retorts(contact).0
    else => replies.weary_retorts(contact).1
  }

  tones_heard.push(tone)
  retort.replace("*", keys.written(worst.correction()))
}

fn outcome_of(conversation: Conversation, follow_up: SentWord) -> Outcome {
  if follow_up.reading.is_right() { return :put_right }
  word = follow_up.reading.correction()
  is_repeat = conversation.originals[follow_up.place].correction() == word
    or conversation.follow_ups.any(
      past => past.place == follow_up.place
        and past.stars < follow_up.stars
        and past.reading.correction() == word
    )
  if is_repeat { :same_again } else { :newly_wrong }
}

// Their answer to a follow-up. `outcomes` has how the earlier ones landed.
fn comeback(
  contact: Contact,
  conversation: Conversation,
  follow_up: SentWord,
  edit outcomes: List<Outcome>,
) -> Text {
  outcome = outcome_of(conversation, follow_up)
  lines = replies.comebacks(contact, outcome)
  line = lines[outcomes.count(earlier => earlier == outcome) % lines.size]
  outcomes.push(outcome)
  line.replace("*", keys.written(follow_up.reading.correction()))
}

// The conversation as plain text, to paste to a friend.
pub fn as_text(contact: Contact, conversation: Conversation) -> Text {
  lines = bubbles(contact, conversation).map(bubble => match bubble {
    :theirs(text) => "{contact.title}: {text}"
    :mine(message) => "Me: {keys.sentence(message.map(reading => reading.correction()))}"
    :follow_up(word) => "Me: {word.starred()}"
    :notice(text) => "({text})"
  })

  lines.join("\n")
}
