import ./keypad
import ./phone { Phone }
import ./workbench { Workbench }

view Page() {
  <main on.keydown={keypad.hear(event)}>
    <Phone/>
    <Workbench/>
  </main>
}
