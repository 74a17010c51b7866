// Which screen is up, the ways from one to another, and the frames that move a game along.
import ./attempt
import ./input/pointer
import ./rules/forecast
import ./rules/history { Merger }
import ./rules/levels { Level, levels }
import ./rules/recording { Recording }
import ./rules/replay { Replay, step_to_watch }
import ./scene { Scene }
import ./showpiece
import ./sound
import ./turning
import ./unfinished { Unfinished }

// Fast forward runs the game this many times as fast.
const hurry = 3.0

// While a game is `ending`, its last moment stays on the screen, before the result is shown.
type Phase = menu | worlds | playing | ending | over | watching(Replay)

pub type Screen = menu | worlds | play | result | replay

// `enter` sets all of these.
var phase = Phase.menu
pub var scene = Scene {}
pub var is_paused = false
pub var is_hurrying = false

// This is the ring that was last played or opened, which the menu remembers.
pub var level_number = 0

// The replay points out this merger's two bodies, and it's still picked back at the result.
pub var picked: Merger? = none

pub live screen: Screen = match @phase {
  :menu => :menu
  :worlds => :worlds
  :playing | :ending => :play
  :over => :result
  :watching(_) => :replay
}

live has_sky = @screen is :menu | :play | :replay
live is_running = @has_sky and not @is_paused
pub live is_ending = @phase is :ending
pub live can_steer = @phase is :playing and not @is_paused

pub live whole_game = attempt.recording.game
pub live last_step = attempt.recording.steps()
pub live times_back = attempt.recording.times_back
pub live has_steered = attempt.helm.has_steered

// These are of the moment that's shown, which in a replay may be earlier. `aim` is the orbit that
// the moon is heading for.
pub live game = if @phase is :watching(replay) { replay.game } else { @whole_game }
pub live step = if @phase is :watching(replay) { replay.step } else { @last_step }
pub live aim = if @screen == :replay { attempt.recording.aim_at(@step) } else { attempt.helm.aim }

live sticking_speed = @game.dust.sticking_speed
pub live rough_gap = forecast.rough_gap(@sticking_speed)

// The ways from one screen to another

// Every screen that the player asks for opens here, with nothing left over from the one before. So
// a new way into a game only has to open it in attempt.stet, and then call this.
fn enter(take next: Phase, is_paused: Bool = false, picked: Merger? = none) {
  @phase = next
  @is_paused = is_paused
  @is_hurrying = false
  @picked = picked
  if @screen is :play | :result { @level_number = number_of(@whole_game.level) }
  if @screen is :play | :replay {
    sound.wake()
    turning.reset()
  }

  if @has_sky { reset_scene() }
  pointer.settle()
}

fn number_of(ring: Level) -> Int {
  levels.find_where(level => level.title == ring.title)
    else panic("a game is played or restored only on one of the rings")
}

// This follows any jump to another game or another moment.
fn reset_scene() { @scene = Scene.at(attempt.recording.log, @step, @game) }

pub fn begin(number: Int, layout: Int? = none) {
  attempt.open_new(levels[number], layout)
  enter(:playing)
  save()
}

pub fn restart() { begin(@level_number) }

pub fn take_up(take restored: Recording, saved: Unfinished) {
  attempt.open_unfinished(restored, saved)
  enter(:playing, is_paused: true)
}

// Opens a kept world at its result. It isn't born again, so it sets no record.
pub fn show_world(take restored: Recording) {
  claim never uses Storage.set

  attempt.open(restored)
  enter(:over)
}

pub fn show_menu() {
  save()
  attempt.open_showpiece()
  enter(:menu)
}

pub fn show_worlds() { enter(:worlds) }

// Replays the game whose result is showing, from its start or from just before one of its mergers.
pub fn watch(merger: Merger? = none) {
  claim never uses Storage.set

  var replay = Replay(attempt.recording)
  if merger is some(it) { replay.go_to(step_to_watch(it)) }
  enter(:watching(replay), picked: merger)
}

pub fn stop_watching() {
  claim never uses Storage.set

  enter(:over, picked: @picked)
}

// What the player can do within a game or a replay

// Only the player's own game is saved, and only until it has ended.
fn save() {
  if @phase is :playing { attempt.save() }
}

pub fn pause() {
  attempt.let_go()
  if @is_paused or @phase is not :playing | :watching(_) { return }
  @is_paused = true
  save()
}

pub fn resume() {
  claim never uses Storage.set

  if not @is_paused { return }
  if @phase is :playing { pointer.settle() }
  if @screen == :replay and @step == @last_step { go_to(0) }
  @is_paused = false
}

pub fn toggle_pause() {
  if @is_paused { resume() } else { pause() }
}

pub fn toggle_hurry() { @is_hurrying = not @is_hurrying }

pub fn go_back() {
  if @phase is not :playing or not attempt.go_back() { return }
  @is_paused = true
  reset_scene()
  turning.go_back(@step)
  save()
}

// The replay pauses at a moment that's chosen, so that it can be looked at.
pub fn go_to(step: Int) {
  claim never uses Storage.set

  if edit @phase is :watching(replay) { replay.go_to(step) } else { return }
  @is_paused = true
  reset_scene()
}

pub fn steer_to(orbit: F64) {
  if @can_steer { attempt.aim_at(orbit) }
}

// The dust shouldn't be ruined while the player is in another window.
task pause_when_away {
  loop {
    await Window.wait_for(["blur"])
    pause()
  }
}

// The frames

task run_clock {
  run while @is_running

  var last_frame = await Window.next_frame()
  loop {
    now = await Window.next_frame()

    // A hidden tab gets no frames, so a long gap counts as a short one.
    seconds = min(now - last_frame, 100.0) / 1000.0
    hurried = if @is_hurrying { seconds * hurry } else { seconds }
    last_frame = now
    if not @is_running { continue }
    match @phase {
      :menu => show_off(seconds)
      :playing => play(hurried)
      :ending => linger(seconds)
      :watching(_) => play_back(hurried)
      :worlds | :over => {}
    }
  }
}

fn show_off(seconds: F64) {
  if showpiece.is_still() { return }
  if @game.status() != :growing {
    attempt.open_showpiece()
    reset_scene()
  }

  attempt.aim_at(showpiece.aim(@game))
  advance(seconds)
}

fn play(seconds: F64) {
  advance(seconds)
  if @game.status() == :growing { return attempt.save_if_due() }
  @phase = :ending
  attempt.save_outcome()
  if @game.status() == :grown { sound.celebrate() }
}

fn linger(seconds: F64) {
  advance(seconds)
  if @scene.linger(seconds) { @phase = :over }
}

fn play_back(seconds: F64) {
  claim never uses Storage.set

  advance(seconds)
  if @step == @last_step { @is_paused = true }
}

fn advance(seconds: F64) {
  is_players = @screen != :menu
  turning.advance(seconds, @step, @game.moon_orbit, is_players)
  events = if edit @phase is :watching(replay) {
    @scene.pace.watch(seconds, edit replay)
  } else {
    attempt.play(seconds, edit @scene.pace)
  }

  @scene.advance(seconds, @game, events)
  if is_players { sound.hear(events) }
}
