// The keys on the screen.
import icons { Icon }

import ./conversation { hint_drain, peek_drain }
import ./cracks { Cracks }
import ./game
import ./input
import ./keys { Key, distance }
import ./nearness { missing_cost }

// The letter to aim for next. The keys round it show their distances if it's dead.
live target: Key? = if game.meant is some(meant) {
  nearness.next_letter(game.typed, meant)
} else {
  none
}

pub view Keypad() {
  <div class="keypad" role="group" aria-label="Keyboard">
    for letter in Key.all {
      <LetterKey letter={letter}/>
    }
    <Cracks dead={game.dead}/>
    <button class="plain key tool erase" aria-label="Backspace" on.click={game.erase()}>
      <Icon name={icons.delete}/>
    </button>
    <button
      class="plain key tool peek"
      aria-label="Peek"
      disabled={not game.chat.allows(:peek(game.typed))}
      on.click={game.peek()}
    >
      "Peek " <span class="drain">"−{peek_drain}%"</span>
    </button>
    <button
      class="plain key space"
      class.ready={not game.typed.is_empty()}
      aria-label="Space"
      on.click={game.send()}
    >
      if game.typed.is_empty() { "space" } else { "space · no going back" }
    </button>
    <button
      class="plain key tool hint"
      aria-label="Hint"
      disabled={not game.chat.allows(:hint)}
      on.click={game.ask_for_hint()}
    >
      "Hint " <span class="drain">"−{hint_drain}%"</span>
    </button>
  </div>
}

view LetterKey(letter: Key) {
  is_dead = game.dead.has(letter)

  <button
    class="plain key"
    class.dead={is_dead}
    class.target={@target == letter}
    class.struck={input.struck == letter}
    style.grid-row="{letter.row + 1}"
    style.grid-column="{letter.column + 1} / span 2"
    aria-label={if is_dead { "{letter.name}, dead" } else { letter.name }}
    on.click={input.strike(letter)}
  >
    <span class="letter">{letter.name}</span>
    if @target is some(target) and game.dead.has(target) and not is_dead {
      hops = distance(letter, target)

      // Any farther, and it's cheaper to leave the letter out.
      if hops <= missing_cost { <small class.touching={hops == 1}>{hops}</small> }
    }
  </button>
}
