// What the mouse, a finger and the wheel do.
//
// The second half of a double click lands on whatever has taken the button's place, and could send
// the moon through the ring. So the page settles for 0.4 seconds when a click or a tap
// - changes the screen or resumes a game, in session.stet, or
// - begins to open a kept game, or asks or answers a question, in opening.stet.
// It doesn't after Back 10 s, since each of several quick presses has to count.
//
// While it's settling,
// - no button hears a press, by `.settling` in style.css, and `listen` stops one that lifts later,
// - a press on a `Grip` steers only if it becomes a drag, and only once the page has settled, and
// - the wheel does nothing.
import browser
import ../session

const settling_time = 400ms

// A hand that's meant to be still can stray this many pixels.
const stray_pixels = 8.0

pub live is_settling = settle.running

// Whether the latest command came from a pointer, and not from a key.
var is_by_pointer = false

// A finger's tap goes to whatever is under it as it lifts, by when the page may have settled.
var was_pressed_early = false

// A key has no second half to wait for.
pub action settle() {
  restart if running

  if @is_by_pointer { await sleep(settling_time) }
}

pub fn note_key() { @is_by_pointer = false }

// These hear each event before the control that it's for does.
task listen {
  window.on_pointerdown(event => {
    @was_pressed_early = @is_settling
    if @was_pressed_early { event.prevent_default() }
  }, capture: true)

  window.on_click(event => {
    @is_by_pointer = event.detail > 0
    if @is_by_pointer and @was_pressed_early { event.stop_propagation() }
  }, capture: true)

  await until false
}

// With Ctrl, the wheel is left to zoom the page.
pub fn roll(event: PointerEvent) {
  if event.ctrl or not session.can_steer or @is_settling { return }
  event.prevent_default()
  session.steer_to(session.aim - (event.dy / 5000.0).clamp(-0.03, 0.03))
}

// `orbit` is where it's pointing now. One that landed while the page was settling may be half of a
// double click, so it isn't meant until it has moved away.
data Press { id: Int, landed_x: F64, landed_y: F64, orbit: F64, is_meant: Bool }

// A surface on which a press steers the moon to the orbit under it. A cover lies over a control
// that would itself jump to an early press, and is there only until such a press has been let go.
pub view Grip(
  orbit_under: fn(PointerEvent) -> F64,
  is_cover: Bool = false,
  children: view(),
  ...div,
) {
  // A second finger takes over from the first.
  var held: Press? = none

  fn press(event: PointerEvent) {
    if event.button != 0 { return }
    @held = Press {
      id: event.id,
      landed_x: event.client_x,
      landed_y: event.client_y,
      orbit: orbit_under(event),
      is_meant: not @is_settling,
    }

    steer()
  }

  fn drag(event: PointerEvent) {
    orbit = orbit_under(event)
    if edit @held is some(it) and it.id == event.id {
      it.orbit = orbit
      strayed = (event.client_x - it.landed_x).hypot(event.client_y - it.landed_y)
      if strayed > stray_pixels { it.is_meant = true }
      steer()
    }
  }

  fn release(event: PointerEvent) {
    if @held?.id == event.id { @held = none }
  }

  fn steer() {
    if @held is some(it) and it.is_meant and not @is_settling { session.steer_to(it.orbit) }
  }

  // An early drag may have come to rest before the page has settled.
  task catch_up {
    restart on @is_settling

    steer()
  }

  if not is_cover or @is_settling or @held is not none {
    <div
      on.pointerdown={press(event)}
      on.pointermove={drag(event)}
      on.pointerup={release(event)}
      on.pointercancel={release(event)}
      ...
    >
      children()
    </div>
  }
}
