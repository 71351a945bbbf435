// What takes the keyboard's place once the apology is over.
import widgets/toasts

import ./contacts { Hearts }
import ./game
import ./ranking { Suggestions }
import ./stories { Contact }
import ./temper
import ./transcript

action copy_conversation() {
  skip if running

  if await Clipboard.write(transcript.as_text(game.contact, game.chat)) {
    toasts.show("Conversation copied.", kind: :success)
  } else {
    toasts.show("This browser wouldn’t copy it.", kind: :error)
  }
}

pub view Outro() {
  ending = temper.ending(game.chat) else panic("the apology isn't over")

  <div class="outro" role="group" aria-label="How it ended" tabindex="-1" autofocus>
    <h3><Hearts ending={ending}/> {ending.title}</h3>
    <div class="row">
      <button on.click={game.try_again()}>"Try again"</button>
      <button on.click={copy_conversation()}>"Copy"</button>
      if Contact.all.get(Int(game.contact) + 1) is some(next) {
        <button class="primary" on.click={game.open(next)}>"Next: {next.title}"</button>
      }
    </div>
    <Suggestions/>
  </div>
}
