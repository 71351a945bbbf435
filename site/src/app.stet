import ./keypad
import ./phone { Phone }

view Page() {
  <main on.keydown={keypad.hear(event)}>
    <Phone/>
  </main>
}
