// A tap can leave the ending's buttons under the finger, where a second one would press them
// unseen. The layout can't prevent that on every screen, so the spot is covered for a moment.
import ./game

const shield_time = 2s

// In pixels from the window's top left corner.
var spot: (F64, F64)? = none

// Call this once a click has had its effect.
pub fn cover_if_over(click: PointerEvent) {
  // A press by the keyboard has no clicks, and no spot.
  if game.is_over and click.click_count > 0 { cover(click.client_x, click.client_y) }
}

action cover(x: F64, y: F64) {
  restart if running

  @spot = (x, y)
  await sleep(shield_time)
  @spot = none
}

pub view Shield() {
  if @spot is some((x, y)) and game.is_over {
    // The handler leaves the focus where it is, and stops a phone from passing the tap on to the
    // nearest button.
    <div
      class="shield"
      style.left="{x}px"
      style.top="{y}px"
      on.mousedown={event.prevent_default()}
    ></div>
  }
}
