// How the keystrokes so far line up with the word that you mean.
import ./game
import ./keys { Spelling, written }
import ./nearness { Step }

pub view Aim(meant: Spelling) {
  <section class="panel aim">
    <p class="eyebrow">"What your typing costs as “{written(meant)}”"</p>
    <div class="sum">
      <ol>
        for at, step in nearness.line_up(game.typed, meant) key at {
          <Tile step={step}/>
        }
      </ol>
      <p class="total">"= {nearness.cost(game.typed, meant)}"</p>
    </div>
    <p class="recent"><Ties/></p>
  </section>
}

// The gist of that on one line, for a screen that has no room beside the phone.
pub view AimInBrief(meant: Spelling) {
  <p class="brief">
    <b class="cost">"Cost {nearness.cost(game.typed, meant)}"</b> " " <Ties/>
  </p>
}

view Ties() {
  <b>"Ties go to: "</b>
  {keys.without_repeats(game.chat.history).map(word => written(word)).join(", ")}
}

// The word's letter is on top, with the key that was pressed for it below.
view Tile(step: Step) {
  (wanted, pressed) = match step {
    :press(typed, meant) => (meant.name, typed.name)
    :missing(meant) => (meant.name, "·")
    :extra(typed) => ("·", typed.name)
  }

  <li
    class.exact={step.cost() == 0}
    class.missing={step is :missing(_)}
    class.extra={step is :extra(_)}
  >
    <span class="wanted">{wanted}</span>
    <span class="pressed">{pressed}</span>
    <span class="price">{step.cost()}</span>
  </li>
}
