// Turns the player's steering into the orbit that the moon is heading for.
import ./rules/clock { step_seconds }
import ./rules/game { furthest_orbit, nearest_orbit }

// One tap of a key moves the moon this far.
const notch = 0.01

// A key that's held for longer than a tap moves the moon faster and faster, up to a limit.
// These go by the game's clock, so that a key steers the same course with Fast on or off.
const tap_seconds = 0.15
const key_acceleration = 0.7
const fastest_key = 0.6

pub type Direction = inward | outward

pub type Helm {
  pub readonly aim: F64,
  pub readonly has_steered: Bool = false,
  held: Direction? = none,
  held_seconds: F64 = 0.0,
}

pub fn Helm.new(orbit: F64, has_steered: Bool = false) -> Helm { Helm { aim: orbit, has_steered } }

fn Direction.sign(self) -> F64 {
  if self == :outward { 1.0 } else { -1.0 }
}

pub fn Helm.aim_at(edit self, orbit: F64) {
  @aim = orbit.clamp(nearest_orbit, furthest_orbit)
  @has_steered = true
}

// The keyboard's own repeats are ignored, and the latest key wins.
pub fn Helm.press(edit self, direction: Direction) {
  if @held == direction { return }
  @held = direction
  @held_seconds = 0.0
  @aim_at(@aim + notch * direction.sign())
}

pub fn Helm.release(edit self, direction: Direction) {
  if @held == direction { @held = none }
}

pub fn Helm.let_go(edit self) { @held = none }

// Lets one of the game's steps pass.
pub fn Helm.advance(edit self) {
  direction = @held else return
  @held_seconds += step_seconds
  speed = ((@held_seconds - tap_seconds) * key_acceleration).clamp(0.0, fastest_key)
  @aim_at(@aim + speed * step_seconds * direction.sign())
}

test "a tap moves one notch, however the keyboard repeats it" {
  var helm = Helm(1.0)
  helm.press(:outward)
  for _ in 0..5 { helm.advance() }
  helm.press(:outward)
  helm.release(:outward)
  for _ in 0..50 { helm.advance() }
  expect helm.aim == 1.01
}

test "letting go of an earlier key leaves the later one held" {
  var helm = Helm(1.0)
  helm.press(:outward)
  helm.press(:inward)
  helm.release(:outward)
  for _ in 0..500 { helm.advance() }
  expect helm.aim == nearest_orbit
}
