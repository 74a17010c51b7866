// How far around the star the moon is shown. The view rides along with the moon, which keeps it at
// the top, or else lets it circle.
import ./rules/motion

// When the moon is left to circle, it goes this far along its orbit each second.
const circling_rate = 0.3

pub var is_riding = true
pub var turn = 0.0

// This has the turn at each of the game's steps, up to the start of the latest frame.
var turns: List<F64> = []

pub fn toggle_riding() { @is_riding = not @is_riding }

// Puts the moon at the top, as it is whenever a game or a replay opens.
pub fn reset() { (@turn, @turns) = (0.0, []) }

// Lets a frame pass, which finds the game at `step`.
pub fn advance(seconds: F64, step: Int, moon_orbit: F64, may_ride: Bool) {
  while @turns.size <= step { @turns.push(@turn) }
  @turn = if @is_riding and may_ride {
    @turn * (-3.0 * seconds).exp()
  } else {
    motion.wrapped(@turn + circling_rate * seconds / moon_orbit)
  }
}

// A circling moon goes back to where it was. Until a game's first frame, it hasn't moved.
pub fn go_back(step: Int) {
  if not @is_riding and @turns.get(step) is some(then) { @turn = then }
  @turns.truncate(step + 1)
}
