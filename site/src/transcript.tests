import ./playing {
  bad_start, first_five, flawless, hopeless, play_with, the_goat, with_sam, working_keys,
}
import ./stories { story_of }

fn text_after(typing: Str) -> Text { as_text(:sam, with_sam(typing)) }

test "a message isn't shown until it's complete" {
  expect text_after("xorry o atw your") == """
    (You ate Sam’s birthday cake. There is frosting inside your phone.)
    Sam: Where is my birthday cake.
    (Your E, S and I keys died.)
    """
}

test "they thank you for a right message, and pick on the worst word of a wrong one" {
  expect text_after("{first_five}that wax goat of my - - -").lines()[3..] == [
    "Me: sorry i ate your cake",
    "Sam: Okay. Thank you for admitting it.",
    "Sam: It had my NAME on it.",
    "(Your U key died.)",
    "Me: that wax goat of my",
    "Sam: “goat”? The lease says no pets.",
    "Sam: So what are you going to do about it?",
    "(Your B key died.)",
  ]
}

test "they never repeat a retort, and block you in the end" {
  lines = text_after(hopeless("wax")).lines().map(line => Text(line))
  expect lines.filter(line => line.contains("“wax")) == [
    "Sam: “wax”? Are you typing with your mouth full?",
    "Sam: And now “wax.” Is this the sugar talking?",
    "Sam: “wax.” Sure. Why not.",
  ]
  expect lines[lines.size - 2..]
    == ["Sam: I’ve put your room up for rent.", "(Sam has blocked this number.)"]
}

test "a new kind of wrong word gets its own retort" {
  text = text_after("aorry o atw your cakw - that waz goat of mw")
  expect text.contains("Sam: “worry”? Are you typing with your mouth full?")
  expect text.contains("Sam: “goat”? The lease says no pets.")
}

test "each ending has its own last line, and only the worst blocks you" {
  // Each goat leaves them 18° hotter than they'd have been.
  (goats, last_line) = each(
    (0, "Sam: We’re good. I hid a second cake anyway."),
    (1, "Sam: I think that was an apology? You’re on dishes."),
    (3, "Sam: I’m labeling everything in the fridge."),
    (5, "Sam: I’ve put your room up for rent."),
    (6, "(Sam has blocked this number.)"),
  )
  words = "goat ".repeat(goats).words().list().map(word => Text(word))
    + flawless.words().list()[goats..].map(word => Text(word))
  typing = words.chunks(5).map(message => "{message.join(" ")} - - - - - ").join("")
  expect text_after(typing).lines().last() == last_line
}

test "every retort quotes the wrong word" {
  expect replies.retort(each(Contact.all), each(Tone.all)).contains("“*")
}

test "each follow-up is its own bubble with its own answer, and the next prompt waits for them" {
  expect text_after("{bad_start} xorry").lines()[3..] == [
    "Me: worry i ate your goat",
    "Sam: “goat”? The lease says no pets.",
    "Me: *sorry",
    "Sam: Oh. “sorry.” Yeah, that makes more sense.",
  ]
  expect text_after("{bad_start} xorry cakw that worry rhdw of mw waz").lines()[7..] == [
    "Me: *cake",
    "Sam: “cake.” See? You CAN do it.",
    "Sam: It had my NAME on it.",
    "(Your U key died.)",
    "Me: that worry rude of me",
    "Sam: “worry”? Are you typing with your mouth full?",
    "Me: *was",
    "Sam: Fine. “was.” That’s one crumb of respect.",
    "Sam: So what are you going to do about it?",
    "(Your B key died.)",
  ]
}

test "a wrong follow-up is the same again only if it was already sent for that word" {
  expect text_after("{bad_start} aorry goat aorry wprry wprry clpwn").lines()[5..18] == [
    "Me: *worry",
    "Sam: You already said “worry.” The star doesn’t help.",
    "Me: **goat",
    "Sam: “goat”?? That was the CORRECTION?",
    "Me: ***worry",
    "Sam: “worry” again. So you meant it.",
    "(You wore out your O key.)",
    "Me: *worry",
    "Sam: Oh good, now it’s “worry.” Much clearer.",
    "Me: **worry",
    "Sam: Stop trying to make “worry” happen.",
    "Me: ***clown",
    "Sam: “clown.” Lick the screen and try again.",
  ]
}

test "a worn-out key is announced after their answer, and not again with the keys that die next" {
  expect text_after("{the_goat} up but fun that waz rhfw of mw").lines()[9..] == [
    "Me: ***fun",
    "Sam: “fun.” Lick the screen and try again.",
    "(You wore out your U key.)",
    "Sam: It had my NAME on it.",
    "(Your D key died.)",
    "Me: that was rude of me",
    "Sam: Yes. It was.",
    "Sam: So what are you going to do about it?",
    "(Your B key died.)",
  ]
}

test "every answer to a follow-up is a line of its own, and quotes the word" {
  lines = Contact.all.flat_map(
    contact => Outcome.all.flat_map(
      outcome => replies.comebacks(contact, outcome).map(line => Text(line))
    )
  )
  expect Set.of(lines).size == 54 and lines.all(line => line.contains("“*"))
}

test "a move only adds to the thread, and nobody gives the same answer twice running" {
  set_time_limit(120s)
  contact = each(Contact.all)
  var conversation = Conversation(story_of(contact), 2), thread = List<Bubble>()

  // No first try's draw kills Z, so without wear this sends one wrong word as often as it can be
  // sent. With wear, it moves on to another key whenever one goes.
  has_wear = each(false, true)
  while conversation.next_word() is not none {
    working = working_keys(conversation, among: keys.spell("zxcvbnmlkjhgfdsaqwertyuiop"))
    play_with(edit conversation, :send([working[0]]), has_wear)
    if conversation.tries_used() == 0 {
      longer = bubbles(contact, conversation)
      expect longer[..thread.size] == thread
      thread = longer
    }
  }

  expect conversation.follow_ups.size >= 42
  answers = thread.filter(bubble => bubble is :theirs(_))
  for at in 1..answers.size { expect answers[at] != answers[at - 1] }
}
