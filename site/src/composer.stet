// What you mean to say, and what you've typed of it.
import ./game
import ./keys { Spelling, written }
import ./misspellings
import ./thread { Words }
import ./transcript

pub view Composer(meant: Spelling) {
  live lookalikes =
    misspellings.lookalikes(meant, game.dead, game.chat.history).map(word => written(word))

  <div class="composer">
    <Script/>
    <p class="lookalikes">
      if game.chat.hint is some(hint) {
        "Type " <b>{written(hint)}</b> " and it wins outright."
      } else if not @lookalikes.is_empty() {
        "Watch out for " <b>{@lookalikes.join(", ")}</b>
      } else if misspellings.can_type(meant, game.dead) {
        "All of its keys still work."
      } else {
        "Any of the closest typos will do."
      }
    </p>
    <div
      class="draft"
      id="draft"
      role="group"
      aria-label="Your message"
      tabindex="-1"
      on.keydown.space={event.prevent_default()}
      on.keydown.enter={game.send()}
    >
      <Words message={transcript.unfinished_message(game.chat)}/>
      <span class="typed">{written(game.typed)}</span>
      if game.typed.is_empty() { <span class="nudge">{nudge(meant)}</span> }
    </div>
  </div>
}

fn nudge(meant: Spelling) -> Text {
  verb = if misspellings.can_type(meant, game.dead) { "type" } else { "misspell" }
  "{verb} “{written(meant)}”"
}

// The message that you're aiming for, with its dead letters marked.
view Script() {
  index = game.chat.story.exchange_at(game.chat.sent.size) else panic("the apology is over")
  done = transcript.unfinished_message(game.chat).size

  <p class="eyebrow">"You mean to say · {index + 1} of {game.chat.story.exchanges.size}"</p>
  <p class="script">
    for at, word in game.chat.story.exchanges[index].meant key at {
      <span class.done={at < done} class.current={at == done}>
        for place, letter in word key place {
          <span class.lost={game.dead.has(letter)}>{letter.name}</span>
        }
      </span>
      " "
    }
  </p>
}
