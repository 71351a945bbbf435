// How the keystrokes so far line up with the word that you mean.
import ./game
import ./keys { Spelling, written }
import ./nearness { Step }

pub view Aim(meant: Spelling) {
  <section class="panel aim">
    <p class="eyebrow">"What your typing costs as “{written(meant)}”"</p>
    <div class="sum">
      <ol>
        for at, step in nearness.line_up(game.typed, meant) key at {
          <Tile step={step}/>
        }
      </ol>
      <p class="total">"= {nearness.cost(game.typed, meant)}"</p>
    </div>
    <p class="recent">
      <b>"Ties go to: "</b>
      {keys.without_repeats(game.chat.history).map(word => written(word)).join(", ")}
    </p>
  </section>
}

// The word's letter is on top, with the key that was pressed for it below.
view Tile(step: Step) {
  (wanted, pressed) = match step {
    :press(typed, meant) => (meant.name, typed.name)
    :missing(meant) => (meant.name, "·")
    :extra(typed) => ("·", typed.name)
  }

  <li
    class.exact={step.cost() == 0}
    class.missing={step is :missing(_)}
    class.extra={step is :extra(_)}
  >
    <span class="wanted">{wanted}</span>
    <span class="pressed">{pressed}</span>
    <span class="price">{step.cost()}</span>
  </li>
}
