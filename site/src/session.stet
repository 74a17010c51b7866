// The game that's on the screen, and the player's hold on it.
import ./rules/forecast
import ./rules/game { Game, furthest_orbit, nearest_orbit }
import ./rules/levels { levels }

pub var game = Game(levels[0], Random.below(1_000_000))

// This is the orbit that the moon is heading for.
pub var aim = levels[0].moon_start

live sticking_speed = @game.dust.sticking_speed
pub live rough_gap = forecast.rough_gap(@sticking_speed)

pub fn steer_to(orbit: F64) { @aim = orbit.clamp(nearest_orbit, furthest_orbit) }

task run_clock {
  var last_frame = await Window.next_frame()
  loop {
    now = await Window.next_frame()

    // A hidden tab gets no frames, so a long gap counts as a short one.
    _ = @game.advance(min(now - last_frame, 100.0) / 1000.0, @aim)
    last_frame = now
  }
}
