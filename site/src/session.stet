// The game that's on the screen, and the player's hold on it.
import ./afterglow { Afterglow }
import ./helm { Direction, Helm }
import ./rules/forecast
import ./rules/game { Game }
import ./rules/levels { levels }

const hurry = 3.0
const last_look = 1600ms

// While a game is `ending`, its last moment stays on the screen, before the result is shown.
pub type Phase = playing | paused | ending | over

pub var phase = Phase.playing
pub var game = new_game(0)
pub var recent = Afterglow {}
pub var is_hurrying = false
var steering = Helm(levels[0].moon_start)

// This is the orbit that the moon is heading for.
pub live aim = @steering.aim

live sticking_speed = @game.dust.sticking_speed
pub live rough_gap = forecast.rough_gap(@sticking_speed)

fn new_game(level: Int) -> Game { Game(levels[level], Random.below(1_000_000)) }

pub fn restart() {
  @game = new_game(0)
  @steering = Helm(@game.moon_orbit)
  @recent = Afterglow {}
  @is_hurrying = false
  @phase = :playing
}

pub fn pause() {
  @steering.let_go()
  if @phase == :playing { @phase = :paused }
}

pub fn resume() {
  if @phase == :paused { @phase = :playing }
}

pub fn toggle_hurry() { @is_hurrying = not @is_hurrying }

pub fn steer_to(orbit: F64) {
  if @phase == :playing { @steering.aim_at(orbit) }
}

pub fn press(direction: Direction) {
  if @phase == :playing { @steering.press(direction) }
}

pub fn release(direction: Direction) { @steering.release(direction) }

task run_clock {
  run while @phase is :playing | :ending

  var last_frame = await Window.next_frame()
  loop {
    now = await Window.next_frame()

    // A hidden tab gets no frames, so a long gap counts as a short one.
    tick(min(now - last_frame, 100.0) / 1000.0)
    last_frame = now
  }
}

fn tick(seconds: F64) {
  @steering.advance(seconds)
  played = if @is_hurrying { seconds * hurry } else { seconds }
  events = @game.advance(played, @aim)
  @recent.advance(played, @game.moon_orbit, events)
  if @game.status() != :growing { @phase = :ending }
}

task show_result {
  run while @phase == :ending

  await sleep(last_look)
  @phase = :over
}

// The dust shouldn't be ruined while the player is in another window.
task pause_when_away {
  loop {
    await Window.wait_for(["blur"])
    pause()
  }
}
