// What takes the keyboard's place once the apology is over.
import widgets/toasts

import ./contacts { Hearts }
import ./game
import ./ranking { Suggestions }
import ./stories { Contact }
import ./temper
import ./transcript

// A page test can't make the browser's clipboard refuse, so it's behind a port that one can fake.
pub port Copier {
  write(text: Str) within forever -> copied | refused
}

pub data BrowserCopier {}

pub BrowserCopier is Copier {
  fn write(self, text: Str) -> Copier.write {
    if await Clipboard.write(text) { :copied } else { :refused }
  }
}

action copy_conversation() {
  skip if running

  if await Copier.write(transcript.as_text(game.contact, game.chat)) is :copied {
    toasts.show("Conversation copied.", kind: :success)
  } else {
    toasts.show("This browser wouldn’t copy it.", kind: :error)
  }
}

pub view Outro() {
  ending = temper.ending(game.chat) else panic("the apology isn't over")

  <div class="outro" role="group" aria-label="How it ended" tabindex="-1" autofocus>
    <h3><Hearts ending={ending}/> {ending.title}</h3>
    <div class="row">
      <button on.click={game.try_again()}>"Try again"</button>
      <button on.click={copy_conversation()}>"Copy"</button>
      if Contact.all.get(Int(game.contact) + 1) is some(next) {
        <button class="primary" on.click={game.open(next)}>"Next: {next.title}"</button>
      }
    </div>
    <Suggestions/>
  </div>
}
