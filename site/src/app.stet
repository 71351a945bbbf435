import site
import widgets/tabs
import widgets/toasts

import ./contacts { Contacts }
import ./game
import ./how_to_play { HowToPlay }
import ./input
import ./outro { BrowserCopier, Copier }
import ./phone { Phone }
import ./shield { Shield }
import ./workbench { Workbench }

const config = site.Config { base: "./" }

with Copier = BrowserCopier {}

view Page() {
  <main on.keydown={input.hear_key(event)} on.mousedown={input.hear_click(event)}>
    <header>
      <h1>"Sorry for the " <span class="typo">"Typos"</span></h1>
      <p class="pitch">"Six people deserve an apology. Your phone has dead keys, and opinions."</p>
      <Contacts/>
      <HowToPlay/>
    </header>
    <tabs.Panel id="contacts" class="stage">
      <Phone key={game.sitting}/>
      <Workbench/>
    </tabs.Panel>
    <Shield/>
    <toasts.ToastList/>
  </main>
}
