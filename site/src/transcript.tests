import ./keys { spell_words }
import ./stories { story_of }

// On this phone, E, S and I die first, then U, and then B.
fn text_after(typing: Str) -> Text {
  var conversation = Conversation(story_of(:sam), 2)
  for typed in spell_words(typing) { conversation.play(:send(typed)) }
  as_text(:sam, conversation)
}

test "a message isn't shown until it's complete" {
  expect text_after("xorry o atw your") == """
    (You ate Sam’s birthday cake. There is frosting inside your phone.)
    Sam: Where is my birthday cake.
    (Your E, S and I keys died.)
    """
}

test "they thank you for a right message, and pick on the worst word of a wrong one" {
  expect text_after("xorry o atw your cakw that wax goat of my").lines()[3..] == [
    "Me: sorry i ate your cake",
    "Sam: Okay. Thank you for admitting it.",
    "Sam: It had my NAME on it.",
    "(Your U key died.)",
    "Me: that wax goat of my",
    "Sam: “goat”? The lease says no pets.",
    "Sam: So what are you going to do about it?",
    "(Your B key died.)",
  ]
}

test "they never repeat a retort, and block you in the end" {
  lines = text_after("wax ".repeat(15)).lines().map(line => Text(line))
  expect lines.filter(line => line.contains("“wax")) == [
    "Sam: “wax”? Are you typing with your mouth full?",
    "Sam: And now “wax.” Is this the sugar talking?",
    "Sam: “wax.” Sure. Why not.",
  ]
  expect lines[lines.size - 2..]
    == ["Sam: I’ve put your room up for rent.", "(Sam has blocked this number.)"]
}

test "every retort quotes the wrong word" {
  expect replies.retort(each(Contact.all), each(Tone.all)).contains("“*")
}
