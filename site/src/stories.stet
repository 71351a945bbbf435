// Who you've wronged, and what you mean to say to them.
import ./keys { Spelling, spell_words }

pub table Contact | title: Str   | relation: Str {
  sam             | "Sam"        | "Roommate"
  mom             | "Mom"        | "Your only mother"
  okafor          | "Ms. Okafor" | "Boss, for now"
  pruitt          | "Mr. Pruitt" | "Next door"
  priya           | "Priya"      | "Best friend"
  alex            | "Alex"       | "Love of your life"
}

// They say `prompt`, up to `deaths` more keys die, and you try to say `meant`. If that arrives
// intact, they answer with `thanks`.
pub data Exchange { prompt: Text, deaths: Size, meant: List<Spelling>, thanks: Text }

// `history` is what you'd been typing before you started to apologize.
pub data Story { scene: Text, history: List<Spelling>, exchanges: List<Exchange> }

pub fn Story.needed(self) -> List<Spelling> { @exchanges.flat_map(exchange => exchange.meant) }

// How many words come before the exchange at `index`.
pub fn Story.start_of(self, index: Size) -> Int {
  @exchanges[..index].sum(exchange => exchange.meant.size)
}

pub proof fn word_counts_add_up(exchanges: [Exchange]) {
  claim exchanges.sum(exchange => exchange.meant.size)
    == exchanges.flat_map(exchange => exchange.meant).size

  if exchanges.size > 0 { word_counts_add_up(exchanges[..exchanges.size - 1]) }
}

// Whether `count` words make a whole number of messages.
pub fn Story.is_between_messages(self, count: Size) -> Bool {
  for index in 0..=@exchanges.size {
    if @start_of(index) == count { return true }
  }

  false
}

// Which exchange the needed word at `place` belongs to, or none if that's past the end.
pub fn Story.exchange_at(self, place: Int) -> Size? {
  for index in 0..@exchanges.size {
    if place < @start_of(index + 1) { return index }
  }

  none
}

pub table story_of(contact: Contact) -> Story {
  :sam    => cake
  :mom    => party
  :okafor => reply_all
  :pruitt => roses
  :priya  => toast
  :alex   => anniversary
}

const cake = Story {
  scene: "You ate Sam’s birthday cake. There is frosting inside your phone.",
  history: spell_words("worry fake nude kale"),
  exchanges: [
    Exchange {
      prompt: "Where is my birthday cake.",
      deaths: 3,
      meant: spell_words("sorry i ate your cake"),
      thanks: "Okay. Thank you for admitting it.",
    },
    Exchange {
      prompt: "It had my NAME on it.",
      deaths: 1,
      meant: spell_words("that was rude of me"),
      thanks: "Yes. It was.",
    },
    Exchange {
      prompt: "So what are you going to do about it?",
      deaths: 1,
      meant: spell_words("i will bake you another"),
      thanks: "Chocolate. Three layers.",
    },
  ],
}

const party = Story {
  scene: "You slept through Mom’s sixtieth, and then dropped your phone in the sink.",
  history: spell_words("kissed pest lice potty"),
  exchanges: [
    Exchange {
      prompt: "We saved you a chair, dear. All night.",
      deaths: 4,
      meant: spell_words("sorry i missed your party"),
      thanks: "Well. You were always a heavy sleeper.",
    },
    Exchange {
      prompt: "Your sister flew in from Lisbon.",
      deaths: 1,
      meant: spell_words("you are the best mother"),
      thanks: "Oh, stop. (Go on.)",
    },
    Exchange {
      prompt: "Is there anything else you’d like to say?",
      deaths: 1,
      meant: spell_words("i love you so much"),
      thanks: "Now I’m crying at the pharmacy.",
    },
  ],
}

const reply_all = Story {
  scene: "You sent your impression of the boss to the whole company. Then the coffee went over.",
  history: spell_words("snail boar tease now"),
  exchanges: [
    Exchange {
      prompt: "I gather that is how I sound.",
      deaths: 5,
      meant: spell_words("that email was my fault"),
      thanks: "Accountability. How refreshing.",
    },
    Exchange {
      prompt: "Four hundred people have read it.",
      deaths: 1,
      meant: spell_words("you are a great boss"),
      thanks: "I am aware. But thank you.",
    },
    Exchange {
      prompt: "I have HR on the other line.",
      deaths: 2,
      meant: spell_words("please do not fire me"),
      thanks: "I have put HR on hold.",
    },
  ],
}

const roses = Story {
  scene: "You backed over Mr. Pruitt’s prize roses, and then over your phone.",
  history: spell_words("noses lover pants bald"),
  exchanges: [
    Exchange {
      prompt: "THERE ARE TIRE TRACKS IN MY GARDEN",
      deaths: 6,
      meant: spell_words("i drove over your roses"),
      thanks: "I KNOW. I HAVE NINE CAMERAS",
    },
    Exchange {
      prompt: "THIRTY YEARS I GREW THOSE",
      deaths: 2,
      meant: spell_words("i feel bad about it"),
      thanks: "GOOD",
    },
    Exchange {
      prompt: "THE COUNTY SHOW IS ON SATURDAY",
      deaths: 1,
      meant: spell_words("let me plant new ones"),
      thanks: "BRING YOUR OWN GLOVES",
    },
  ],
}

const toast = Story {
  scene: "Your wedding toast named three of Priya’s exes. Your phone ended up in the fountain.",
  history: spell_words("roast fiend broom cooked"),
  exchanges: [
    Exchange {
      prompt: "forty minutes. you had SLIDES",
      deaths: 7,
      meant: spell_words("my toast went too far"),
      thanks: "the laser pointer was a lot, yeah",
    },
    Exchange {
      prompt: "dev hasn’t spoken since slide nine",
      deaths: 2,
      meant: spell_words("your groom looked so happy"),
      thanks: "he did, didn’t he. before",
    },
    Exchange {
      prompt: "why are you even texting me",
      deaths: 2,
      meant: spell_words("i miss my best friend"),
      thanks: "ugh. don’t make me cry on a beach",
    },
  ],
}

const anniversary = Story {
  scene: "You worked through your anniversary dinner. Your phone took the stairs without you.",
  history: spell_words("pork lust moan sinner"),
  exchanges: [
    Exchange {
      prompt: "The waiter brought me a pity dessert.",
      deaths: 8,
      meant: spell_words("i forgot our dinner date"),
      thanks: "At least you didn’t blame the traffic.",
    },
    Exchange {
      prompt: "It’s always the office.",
      deaths: 2,
      meant: spell_words("you mean more than work"),
      thanks: "I needed to hear that.",
    },
    Exchange {
      prompt: "Tell me why I should unpack this bag.",
      deaths: 3,
      meant: spell_words("give me one last chance"),
      thanks: "One. Exactly one.",
    },
  ],
}
