import ./playing { flawless, hopeless, with_sam }

fn text_after(typing: Str) -> Text { as_text(:sam, with_sam(typing)) }

test "a message isn't shown until it's complete" {
  expect text_after("xorry o atw your") == """
    (You ate Sam’s birthday cake. There is frosting inside your phone.)
    Sam: Where is my birthday cake.
    (Your E, S and I keys died.)
    """
}

test "they thank you for a right message, and pick on the worst word of a wrong one" {
  expect text_after("xorry o atw your cakw that wax goat of my - - -").lines()[3..] == [
    "Me: sorry i ate your cake",
    "Sam: Okay. Thank you for admitting it.",
    "Sam: It had my NAME on it.",
    "(Your U key died.)",
    "Me: that wax goat of my",
    "Sam: “goat”? The lease says no pets.",
    "Sam: So what are you going to do about it?",
    "(Your B key died.)",
  ]
}

test "they never repeat a retort, and block you in the end" {
  lines = text_after(hopeless("wax")).lines().map(line => Text(line))
  expect lines.filter(line => line.contains("“wax")) == [
    "Sam: “wax”? Are you typing with your mouth full?",
    "Sam: And now “wax.” Is this the sugar talking?",
    "Sam: “wax.” Sure. Why not.",
  ]
  expect lines[lines.size - 2..]
    == ["Sam: I’ve put your room up for rent.", "(Sam has blocked this number.)"]
}

test "a new kind of wrong word gets its own retort" {
  text = text_after("aorry o atw your cakw - that waz goat of mw")
  expect text.contains("Sam: “worry”? Are you typing with your mouth full?")
  expect text.contains("Sam: “goat”? The lease says no pets.")
}

test "each ending has its own last line, and only the worst blocks you" {
  // Each goat leaves them 18° hotter than they'd have been.
  (goats, last_line) = each(
    (0, "Sam: We’re good. I hid a second cake anyway."),
    (1, "Sam: I think that was an apology? You’re on dishes."),
    (3, "Sam: I’m labeling everything in the fridge."),
    (5, "Sam: I’ve put your room up for rent."),
    (6, "(Sam has blocked this number.)"),
  )
  words = "goat ".repeat(goats).words().list().map(word => Text(word))
    + flawless.words().list()[goats..].map(word => Text(word))
  typing = words.chunks(5).map(message => "{message.join(" ")} - - - - - ").join("")
  expect text_after(typing).lines().last() == last_line
}

test "every retort quotes the wrong word" {
  expect replies.retort(each(Contact.all), each(Tone.all)).contains("“*")
}
