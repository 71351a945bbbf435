import ./composer { Composer }
import ./face { Face }
import ./game
import ./keypad { Keypad }
import ./outro { Outro }
import ./ranking { Suggestions }
import ./shield
import ./temper
import ./thread { Thread }

pub view Phone() {
  live degrees = temper.now(game.chat)

  <section class="phone" aria-label="Your phone">
    <StatusBar/>
    <header>
      <Face contact={game.contact} degrees={@degrees}/>
      <hgroup>
        <h2>{game.contact.title}</h2>
        <p>{game.contact.relation}</p>
      </hgroup>
      <Thermometer degrees={@degrees}/>
    </header>
    <Thread/>
    if game.meant is some(meant) {
      <div role="presentation" on.click={shield.cover_if_over(event)}>
        <Composer meant={meant}/>
        <Suggestions/>
        <Keypad/>
      </div>
    } else {
      <Outro/>
    }
  </section>
}

view StatusBar() {
  <div class="status-bar">
    // Every word of the apology takes you a minute, and a follow-up is dashed off in no time.
    <span>"11:{40 + game.chat.originals.size} PM"</span>
    <span class="camera"></span>
    <span class="battery">
      "{game.chat.battery}%"
      <svg viewBox="0 0 26 12" width="24" role="img" aria-label="battery">
        <rect x="0.5" y="0.5" width="22" height="11" rx="3" fill="none" stroke="currentColor"/>
        <rect x="23.5" y="4" width="2" height="4" rx="1" fill="currentColor"/>
        <rect x="2" y="2" width={game.chat.battery} height="8" rx="1" fill="#e5382c"/>
      </svg>
    </span>
  </div>
}

view Thermometer(degrees: Int) {
  <div class="thermometer">
    <span class="eyebrow">"Temper"</span>
    <b class="degrees">"{degrees}°"</b>
    <div class="tube">
      <div style.width="{min(100, degrees * 100 / temper.boiling_point)}%"></div>
    </div>
  </div>
}
