// The people you owe an apology, and the best that you've done with each.
import icons { Icon }
import widgets/tabs

import ./face { Face }
import ./game
import ./stories { Contact }
import ./temper { Ending }

pub view Contacts() {
  <tabs.Tabs
    id="contacts"
    class="contacts"
    aria-label="People you have wronged"
    items={Contact.all}
    selected={game.contact}
    is_vertical={true}
    on.select={game.open(value)}
  >
    view label(contact) {
      best = game.best_endings.get(contact)

      <Face contact={contact} degrees={lasting_temper(best)}/>
      <span class="who">
        <b>{contact.title}</b> " " <small>{best?.title else contact.relation}</small>
      </span>
      if best is some(ending) { <Hearts ending={ending}/> }
    }
  </tabs.Tabs>
}

table lasting_temper(best: Ending?) -> Int {
  some(:forgiven)     => 0
  some(:thawing)      => 20
  some(:sore) or none => 60
  else                => 100
}

pub view Hearts(ending: Ending) {
  <span class="hearts" aria-hidden="true">
    for heart in 1..=Ending.forgiven.hearts {
      <span class.earned={heart <= ending.hearts}><Icon name={icons.heart}/></span>
    }
  </span>
}
