import ./composer { Composer }
import ./game
import ./keypad { Keypad }
import ./ranking { Suggestions }
import ./thread { Thread }

pub view Phone() {
  <section class="phone" aria-label="Your phone">
    <header>
      <hgroup>
        <h2>{game.contact.title}</h2>
        <p>{game.contact.relation}</p>
      </hgroup>
    </header>
    <Thread/>
    if game.meant is some(meant) {
      <Composer meant={meant}/>
      <Suggestions/>
      <Keypad/>
    }
  </section>
}
