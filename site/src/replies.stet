// What each person says to a wrong word and to a follow-up, and how they sign off.
import ./dictionary { Tone }
import ./stories { Contact }
import ./temper { Ending }

// The wrong word goes in place of the star.
pub table retort(contact: Contact, tone: Tone) -> Str {
  :sam    | :plain    => "“*”? Are you typing with your mouth full?"
  :sam    | :food     => "“*”?? How are you STILL hungry?"
  :sam    | :beast    => "“*”? The lease says no pets."
  :sam    | :flirty   => "“*”? We share a bathroom. Please don’t."
  :sam    | :rude     => "“*.” On my birthday."
  :sam    | :sinister => "“*”? I’m getting a lock for my door."
  :mom    | :plain    => "What does “*” mean, dear? Is it slang?"
  :mom    | :food     => "“*”? I knew you weren’t eating properly."
  :mom    | :beast    => "Nineteen hours of labor, and I get “*.”"
  :mom    | :flirty   => "“*”? I think this was meant for someone else."
  :mom    | :rude     => "“*.” I am showing this to your father."
  :mom    | :sinister => "“*”?? Are you in trouble? Blink twice."
  :okafor | :plain    => "“*.” Your résumé said detail-oriented."
  :okafor | :food     => "“*”? This is not a lunch order."
  :okafor | :beast    => "“*.” Is this another of your impressions?"
  :okafor | :flirty   => "“*.” HR has asked me to spell that for them."
  :okafor | :rude     => "“*.” Thank you for putting that in writing."
  :okafor | :sinister => "“*.” I am looping in Security."
  :pruitt | :plain    => "WHAT DO YOU MEAN “*”"
  :pruitt | :food     => "“*”? I WILL NOT BE BRIBED WITH GROCERIES"
  :pruitt | :beast    => "“*”? DO NOT BLAME THE WILDLIFE"
  :pruitt | :flirty   => "“*”? MY WIFE READS THESE"
  :pruitt | :rude     => "“*”? COME SAY THAT AT THE FENCE"
  :pruitt | :sinister => "“*”? I AM THE NEIGHBORHOOD WATCH"
  :priya  | :plain    => "“*”?? are you still drunk"
  :priya  | :food     => "“*.” is this about the buffet"
  :priya  | :beast    => "“*”? that was slide twelve and i hated it then too"
  :priya  | :flirty   => "“*”?? i have been married for ONE DAY"
  :priya  | :rude     => "“*.” wow. did you cut that one for time"
  :priya  | :sinister => "“*”?? i’m going to go check on dev"
  :alex   | :plain    => "“*.” You’re in a meeting right now, aren’t you."
  :alex   | :food     => "“*”? Oh, NOW you want dinner."
  :alex   | :beast    => "“*.” That is not a pet name."
  :alex   | :flirty   => "“*”? Read the room."
  :alex   | :rude     => "“*.” Six years, and there it is."
  :alex   | :sinister => "“*”? My sister warned me about you."
}

// Nobody makes the same retort twice. They say this the second time, and then the third.
pub table weary_retorts(contact: Contact) -> (Str, Str) {
  :sam    => ("And now “*.” Is this the sugar talking?", "“*.” Sure. Why not.")
  :mom    => ("“*”? Hold on, I’m getting my other glasses.", "It still says “*,” dear.")
  :okafor => ("“*.” I am starting a spreadsheet.", "“*.” Row three.")
  :pruitt => ("“*”? IS THIS A CODE", "I AM READING “*” ALOUD AT THE NEXT MEETING")
  :priya  => ("“*.” screenshotting this", "“*.” the group chat is screaming")
  :alex   => ("“*.” Are you even looking at the screen?", "“*.” Beautiful. Put it on my tombstone.")
}

// How a follow-up lands. It's the same again if that word was already sent for the one you meant.
pub type Outcome = put_right | newly_wrong | same_again

// They take these in turn, so no answer to a follow-up comes twice running.
pub table comebacks(contact: Contact, outcome: Outcome) -> [Str; 3] {
  :sam    | :put_right   => [
    "Oh. “*.” Yeah, that makes more sense.",
    "“*.” See? You CAN do it.",
    "Fine. “*.” That’s one crumb of respect.",
  ]
  :sam    | :newly_wrong => [
    "“*”?? That was the CORRECTION?",
    "Oh good, now it’s “*.” Much clearer.",
    "“*.” Lick the screen and try again.",
  ]
  :sam    | :same_again  => [
    "You already said “*.” The star doesn’t help.",
    "“*” again. So you meant it.",
    "Stop trying to make “*” happen.",
  ]
  :mom    | :put_right   => [
    "Oh, “*”! I’ll call your aunt back.",
    "“*.” There’s my good speller.",
    "“*,” yes. I knew that college would pay off.",
  ]
  :mom    | :newly_wrong => [
    "Now it says “*,” dear. Is that better?",
    "“*”? What is the little star for? Is it a kiss?",
    "I looked up “*” and now I need to sit down.",
  ]
  :mom    | :same_again  => [
    "Yes, I got “*” the first time, dear.",
    "“*” again? Should I turn it off and on?",
    "You keep saying “*.” You did this when you were two.",
  ]
  :okafor | :put_right   => [
    "“*.” The record has been amended.",
    "“*.” Meets expectations.",
    "“*.” I have recalled my email to Legal.",
  ]
  :okafor | :newly_wrong => [
    "“*.” Your revision has introduced new errors.",
    "“*.” Please stop pivoting.",
    "“*.” I will add it to the agenda.",
  ]
  :okafor | :same_again  => [
    "“*.” Per your last message, yes.",
    "“*,” again. I admire the consistency, if nothing else.",
    "We have already circled back to “*.”",
  ]
  :pruitt | :put_right   => [
    "“*”. WAS THAT SO HARD",
    "OH. “*”. I HAVE PUT DOWN THE HOSE",
    "“*” IS ACCEPTABLE. DO NOT GET COCKY",
  ]
  :pruitt | :newly_wrong => [
    "NOW IT IS “*”? PICK A STORY",
    "“*”? YOU TYPE LIKE YOU PARK",
    "“*” HAS BEEN ADDED TO THE BINDER",
  ]
  :pruitt | :same_again  => [
    "I HEARD “*” THE FIRST TIME",
    "“*” AGAIN. IT COMES BACK LIKE CRABGRASS",
    "SAY “*” ONCE MORE AND THE SPRINKLERS GO ON",
  ]
  :priya  | :put_right   => [
    "ohhh “*.” ok deleting my reply",
    "“*.” look at you, editing. where was this yesterday",
    "“*”!! dev owes me five dollars",
  ]
  :priya  | :newly_wrong => [
    "“*”?? babe that’s not better",
    "“*.” the sequel nobody asked for",
    "“*.” someone take the mic away",
  ]
  :priya  | :same_again  => [
    "“*” again. you’re doing the toast thing",
    "not “*” getting an encore",
    "“*.” yes. we ALL heard",
  ]
  :alex   | :put_right   => [
    "“*.” Oh. That’s almost sweet.",
    "“*.” So you can fix things when you want to.",
    "“*.” Fine. I’m unpacking one sock.",
  ]
  :alex   | :newly_wrong => [
    "“*.” You had time to think, and you chose that.",
    "“*”? Even the waiter winced.",
    "Now it’s “*.” You never could commit.",
  ]
  :alex   | :same_again  => [
    "“*,” again. Our therapist calls this a pattern.",
    "You remembered “*.” But not the date.",
    "Still “*.” At least you’re faithful to something.",
  ]
}

pub table farewell(contact: Contact, ending: Ending) -> Str {
  :sam    | :forgiven          => "We’re good. I hid a second cake anyway."
  :sam    | :thawing           => "I think that was an apology? You’re on dishes."
  :sam    | :sore              => "I’m labeling everything in the fridge."
  :sam    | :worse or :blocked => "I’ve put your room up for rent."
  :mom    | :forgiven          => "Come Sunday. I’ll make the thing you like."
  :mom    | :thawing           => "I’m sure you meant well. You usually do."
  :mom    | :sore              => "It’s fine. I’m not angry. It’s fine."
  :mom    | :worse or :blocked => "Your sister is getting the house."
  :okafor | :forgiven          => "See you Monday. The impression was rather good."
  :okafor | :thawing           => "You may stay. Your email privileges may not."
  :okafor | :sore              => "Your new desk is next to the boiler."
  :okafor | :worse or :blocked => "Your plant will be mailed to you."
  :pruitt | :forgiven          => "YOU MAY CALL ME GERALD"
  :pruitt | :thawing           => "I WILL NOD AT YOU BUT I WILL NOT WAVE"
  :pruitt | :sore              => "THE FENCE IS GOING UP TWO FEET"
  :pruitt | :worse or :blocked => "I HAVE BOUGHT A ROOSTER"
  :priya  | :forgiven          => "love you, idiot. send me the slides"
  :priya  | :thawing           => "ok. brunch. you pay, and you do not speak"
  :priya  | :sore              => "i need a week. maybe a year"
  :priya  | :worse or :blocked => "the photographer says he can edit you out"
  :alex   | :forgiven          => "Come home. I saved you half the dessert."
  :alex   | :thawing           => "Come home. Bring flowers and a new phone."
  :alex   | :sore              => "The couch is made up."
  :alex   | :worse or :blocked => "I’m taking the dog."
}
