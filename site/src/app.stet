import icons { Icon }
import site
import widgets/dialog
import widgets/tabs
import widgets/toasts

import ./contacts { Contacts }
import ./game
import ./input
import ./outro { BrowserCopier, Copier }
import ./phone { Phone }
import ./shield { Shield }
import ./workbench { Instructions, Workbench }

const config = site.Config { base: "./" }

with Copier = BrowserCopier {}

view Page() {
  <main on.keydown={input.hear_key(event)} on.mousedown={input.hear_click(event)}>
    <header>
      <h1>"Sorry for the " <span class="typo">"Typos"</span></h1>
      <p class="pitch">"Six people deserve an apology. Your phone has dead keys, and opinions."</p>
      <Contacts/>
      <Help/>
    </header>
    <tabs.Panel id="contacts" class="stage">
      <Phone key={game.sitting}/>
      <Workbench/>
    </tabs.Panel>
    <Shield/>
    <toasts.ToastList/>
  </main>
}

view Help() {
  var is_open = false

  fn open() {
    @is_open = true

    // Got it has the focus, so the browser would start at the bottom.
    Window.scroll("instructions", 0, 0)
  }

  <button class="ghost help" on.click={open()}>
    <Icon name={icons.info}/>"How to play"
  </button>
  if @is_open {
    <dialog.Dialog
      id="instructions"
      class="panel"
      aria-label="Instructions"
      on.close={@is_open = false}
      on.click={if not @is_open { shield.cover_if_over(event) }}
    >
      <Instructions/>
      <button class="primary" on.click={@is_open = false}>"Got it"</button>
    </dialog.Dialog>
  }
}
