// The one way that tests write a save. It spells the JSON out by hand, and never uses the program's
// encoder or its types, so no change to those can change what it writes.
import test_tabs { BrowserTab, open_tab }

const storage_key = "apologies"

// A save with one conversation in it. Each version of the game has a list for its own moves, and a
// list that isn't given is left out, as it was before that version. Moves are written as for
// `playing.play_out`, with "aorry?" for a peek and "!" for a hint.
pub fn save_of(
  contact: Str = "sam",
  seed: Int = 2,
  without_follow_ups: Str = "",
  without_wear: Str? = none,
  with_wear: Str? = none,
  best_ending: Str? = none,
) -> Text {
  var attempt = "\"seed\":{seed},\"moves\":{moves_of(without_follow_ups)}"
  if without_wear is some(moves) { attempt.add(",\"later_moves\":{moves_of(moves)}") }
  if with_wear is some(moves) { attempt.add(",\"current_moves\":{moves_of(moves)}") }
  best = if best_ending is some(ending) { "[\"{contact}\",\"{ending}\"]" } else { "" }
  `{"last_opened":"WHO","attempts":[["WHO",{ATTEMPT}]],"best_endings":[BEST]}`
    .replace("WHO", contact)
    .replace("ATTEMPT", attempt)
    .replace("BEST", best)
}

fn moves_of(typing: Str) -> Text { "[{typing.words().list().map(move_of).join(",")}]" }

fn move_of(word: Str) -> Text {
  if word == "-" { return `"leave"` }
  if word == "!" { return `"hint"` }
  (kind, typed) = if word.strip_suffix("?") is some(peeked) {
    ("peek", peeked)
  } else {
    ("send", word)
  }

  var letters = List<Text>()
  for letter in typed.chars { letters.push("\"{letter}\"") }

  "\{\"{kind}\":[{letters.join(",")}]}"
}

expect save_of(without_follow_ups: "xo a?", without_wear: "- !", best_ending: "sore")
  == `{"last_opened":"sam","attempts":[["sam",{"seed":2,"moves":[{"send":["x","o"]},{"peek":["a"]}],"later_moves":["leave","hint"]}]],"best_endings":[["sam","sore"]]}`

pub fn read_save(tab: BrowserTab) -> Text? { tab.stored(:local, storage_key) }

// The page takes this for another tab's doing. One that was frozen meanwhile wouldn't have heard.
pub fn write_save(tab: BrowserTab, save: Str?, is_heard: Bool = true) {
  tab.store(:local, storage_key, save, is_heard: is_heard)
}

// Loads the page in a browser that already has this save.
pub fn open_save(save: Str) -> BrowserTab {
  tab = open_tab("/")
  write_save(tab, save)
  tab.reload()
  tab
}
