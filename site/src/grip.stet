// A pointer's hold on something that steers the moon.
import ./session
import ./settling

// A hand that's meant to be still can stray this many pixels.
const stray_pixels = 8.0

// `orbit` is where it's pointing now. One that landed while the page was settling may be half of a
// double click, so it isn't meant until it has moved away.
data Press { id: Int, landed_x: F64, landed_y: F64, orbit: F64, is_meant: Bool }

pub helper grip() {
  // A second finger takes over from the first.
  var held: Press? = none
  pub live is_held = @held is not none

  pub fn press(event: PointerEvent, orbit: F64) {
    if event.button != 0 { return }
    @held = Press {
      id: event.id,
      landed_x: event.client_x,
      landed_y: event.client_y,
      orbit,
      is_meant: not settling.is_settling,
    }

    steer()
  }

  pub fn drag(event: PointerEvent, orbit: F64) {
    if edit @held is some(it) and it.id == event.id {
      it.orbit = orbit
      strayed = (event.client_x - it.landed_x).hypot(event.client_y - it.landed_y)
      if strayed > stray_pixels { it.is_meant = true }
      steer()
    }
  }

  pub fn release(event: PointerEvent) {
    if @held?.id == event.id { @held = none }
  }

  fn steer() {
    if @held is some(it) and it.is_meant and not settling.is_settling { session.steer_to(it.orbit) }
  }

  // An early drag may have come to rest before the page has settled.
  task catch_up {
    restart on settling.is_settling

    steer()
  }
}
