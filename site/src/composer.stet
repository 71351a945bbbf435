// What you mean to say, and what you've typed of it.
import ./aim { AimInBrief }
import ./conversation { Reading, max_tries }
import ./game
import ./input
import ./keys { Spelling, written }
import ./misspellings
import ./temper
import ./thread { Words }
import ./transcript

pub view Composer(meant: Spelling) {
  live lookalikes =
    misspellings.lookalikes(meant, game.dead, game.chat.history).map(word => written(word))
  live offer = game.chat.offer()

  <div class="composer" class.following-up={@offer is not none}>
    if @offer is some(place) { <Offer wrong={game.chat.originals[place]}/> } else { <Script/> }
    <p class="lookalikes">
      if game.chat.hint is some(hint) {
        "Type " <b>{written(hint)}</b> " and it wins outright."
      } else if not @lookalikes.is_empty() {
        "Watch out for " <b>{@lookalikes.join(", ")}</b>
      } else if misspellings.can_type(meant, game.dead) {
        "All of its keys still work."
      } else {
        "Any of the closest typos will do."
      }
    </p>
    <div class="entry">
      <div
        class="draft"
        id={input.draft_id}
        role="group"
        aria-label={if @offer is none { "Your message" } else { "Your follow-up" }}
        tabindex="-1"
        on.keydown={input.hear_key_in_draft(event)}
      >
        <Words message={transcript.unfinished_message(game.chat)}/>
        if @offer is not none { <b>{"*".repeat(game.chat.tries_used() + 1)}</b> }
        <span class="typed">{written(game.typed)}</span>
        if game.typed.is_empty() { <span class="nudge">{nudge(meant)}</span> }
      </div>
      if @offer is not none {
        <button class="leave" on.click={input.press_leave(event)}>"Leave it"</button>
      }
    </div>
    <AimInBrief meant={meant}/>
  </div>
}

fn nudge(meant: Spelling) -> Text {
  verb = if misspellings.can_type(meant, game.dead) { "type" } else { "misspell" }
  "{verb} “{written(meant)}”"
}

// The message that you're aiming for, with its dead letters marked.
view Script() {
  index = game.chat.story.exchange_at(game.chat.originals.size) else panic("the apology is over")
  done = transcript.unfinished_message(game.chat).size

  <p class="eyebrow">"You mean to say · {index + 1} of {game.chat.story.exchanges.size}"</p>
  <p class="script">
    for at, word in game.chat.story.exchanges[index].meant key at {
      <Wanted word={word} is_done={at < done} is_current={at == done}/>
      " "
    }
  </p>
}

// The wrong word that you can follow up.
view Offer(wrong: Reading) {
  tries_left = max_tries - game.chat.tries_used()

  <p class="eyebrow">
    "Follow-up · {tries_left.with_noun("try", "tries")} left · {temper.change(wrong)}° to win back"
  </p>
  <p class="script">
    <span class="typo">{written(wrong.correction())}</span>
    <small>" arrived, but you meant "</small>
    <Wanted word={wrong.meant} is_done={false} is_current={true}/>
  </p>
  if game.chat.is_key_at_stake() { <p class="gamble">"Last try: a miss may cost you a key."</p> }
}

view Wanted(word: Spelling, is_done: Bool, is_current: Bool) {
  <span class.done={is_done} class.current={is_current}>
    for at, letter in word key at {
      <span class.lost={game.dead.has(letter)}>{letter.name}</span>
    }
  </span>
}
