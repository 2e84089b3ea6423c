// How long a double click can take, and keeping its second press off whatever has moved under it.

pub const slowest_double_click = 500ms

// A pointer or a finger can slip between two presses, so the guard reaches this many pixels to each
// side of the first. A press that's farther off is taken to be meant.
const reach = 48

// Where in the window the first press was.
var pressed_at = (0.0, 0.0)

pub live is_guarding = guard_spot.running

pub action guard_spot(x: F64, y: F64) {
  restart if running

  @pressed_at = (x, y)
  await sleep(slowest_double_click)
}

// This lies over the spot, unseen, and takes a second press in place of whatever has moved there. A
// touch is canceled as it lands, or it would be a click if the finger were lifted after this had
// gone.
pub view PressGuard() {
  if @is_guarding {
    <div
      class="press-guard"
      style.left="{@pressed_at.0}px"
      style.top="{@pressed_at.1}px"
      style.width="{2 * reach}px"
      style.height="{2 * reach}px"
      on.mousedown.prevent={}
      on.touchstart.prevent={}
    ></div>
  }
}
