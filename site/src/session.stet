// The game that's on the screen, and the player's hold on it.
import page
import ./afterglow { Afterglow }
import ./helm { Direction, Helm }
import ./pace { Pace }
import ./records
import ./rules/clock { step_ten_seconds_before }
import ./rules/forecast
import ./rules/game { Game }
import ./rules/history { Merger }
import ./rules/kept { kept_of }
import ./rules/levels { Level, levels }
import ./rules/recording { Recording }
import ./rules/replay { Replay, step_to_watch }
import ./settling
import ./showpiece
import ./sound
import ./turning
import ./unfinished { Unfinished }
import ./worlds

// Fast forward runs the game this many times as fast.
const hurry = 3.0

const ending_seconds = 2.0

// A game that's being played is saved this often, by its own clock.
const seconds_between_saves = 4.0

// While a game is `ending`, its last moment stays on the screen, before the result is shown.
// The last two are for the replay of a game that's over.
pub type Phase = menu | worlds | playing | paused | ending | over | watching | watching_paused

pub type Screen = menu | worlds | play | result | replay

pub var phase = Phase.menu
pub var level_number = 0
var recording = new_game(showpiece.level)
pub var watched: Replay? = none

// The replay points out this merger's two bodies, and it's still picked back at the result.
pub var picked: Merger? = none
pub var pace = Pace()
pub var recent = Afterglow {}
pub var is_hurrying = false

// This runs from 0 to 1 while the game is ending.
pub var ending_share = 0.0

var steering = Helm(showpiece.level.moon_start)
var game_id = ""
var saved_at = 0.0

pub live screen: Screen = match @phase {
  :menu => :menu
  :worlds => :worlds
  :playing | :paused | :ending => :play
  :over => :result
  :watching | :watching_paused => :replay
}

// `game` is the moment that's shown, which in a replay may be earlier than `whole_game`.
pub live whole_game = @recording.game
pub live game = if @watched is some(replay) { replay.game } else { @whole_game }
pub live times_back = @recording.times_back
pub live is_paused = @phase is :paused | :watching_paused

// This is the orbit that the moon is heading for.
pub live aim = if @watched is some(replay) { @recording.aim_at(replay.step) } else { @steering.aim }
pub live has_steered = @steering.has_steered

live sticking_speed = @game.dust.sticking_speed
pub live rough_gap = forecast.rough_gap(@sticking_speed)

// With no `layout`, a new one is drawn.
fn new_game(level: Level, layout: Int? = none) -> Recording {
  Recording(Game(level, layout else Random.below(1_000_000)))
}

fn set_up(take next: Recording) {
  @steering = Helm(next.game.moon_orbit)
  @recording = next
  @picked = none
  reset_picture()
}

fn reset_picture() {
  @watched = none
  @pace = Pace()
  @recent = Afterglow {}
  @is_hurrying = false
  @ending_share = 0.0
}

pub fn begin(number: Int, layout: Int? = none) {
  sound.wake()
  @level_number = number
  set_up(new_game(levels[number], layout: layout))
  turning.reset()
  @game_id = page.uuid()
  enter(:playing)
  save()
}

// Opens the unfinished game, which has been played again as far as it was saved.
pub fn take_up(take restored: Recording, saved: Unfinished) {
  sound.wake()
  reopen(restored)
  @steering = Helm(saved.aim, has_steered: saved.has_steered)
  @recent = Afterglow.recalled(@recording.log, @recording.steps(), @game.moon_orbit)
  turning.reset()
  @game_id = saved.id
  @saved_at = @game.seconds
  enter(:paused)
}

// Opens a kept world at its result. It isn't born again, so it sets no record.
pub fn show_world(take restored: Recording) {
  claim never uses Storage.set

  reopen(restored)
  enter(:over)
}

fn reopen(take restored: Recording) {
  @level_number = levels.find_where(level => level.title == restored.game.level.title)
    else panic("a game is restored only on one of the rings")
  set_up(restored)
}

// Only the player's own game is kept, and only until it has ended.
fn save(is_routine: Bool = false) {
  if @phase is not :playing | :paused { return }
  @saved_at = @recording.game.seconds
  moment = Unfinished {
    id: @game_id,
    seconds: @saved_at,
    aim: @steering.aim,
    has_steered: @steering.has_steered,
    game: kept_of(@recording),
  }

  unfinished.save(moment, is_routine)
}

fn enter(next: Phase) {
  @phase = next
  settling.begin()
}

pub fn restart() { begin(@level_number) }

pub fn show_menu() {
  save()
  set_up(new_game(showpiece.level))
  enter(:menu)
}

pub fn show_worlds() { enter(:worlds) }

pub fn pause() {
  @steering.let_go()
  if @phase == :watching { @phase = :watching_paused }
  if @phase == :playing {
    @phase = :paused
    save()
  }
}

pub fn resume() {
  claim never uses Storage.set

  if @phase == :paused { enter(:playing) }
  if @phase == :watching_paused {
    if @watched?.is_at_end() == true { show_step(0) }
    @phase = :watching
  }
}

// The page doesn't settle after this, since each of several quick presses has to count.
pub fn go_back() {
  if @phase is not :playing | :paused { return }
  step = step_ten_seconds_before(@recording.steps(), @game.seconds)
  if not @recording.go_back(step) { return }
  @steering = Helm(@recording.aim_at(step), has_steered: @steering.has_steered)
  @pace = Pace()
  @recent = Afterglow.recalled(@recording.log, step, @game.moon_orbit)
  turning.go_back(step)
  @phase = :paused
  save()
}

// Replays the game whose result is showing, from its start or from just before one of its mergers.
pub fn watch(merger: Merger? = none) {
  claim never uses Storage.set

  sound.wake()
  reset_picture()
  @watched = Replay(@recording)
  @picked = merger
  if merger is some(it) { show_step(step_to_watch(it)) }
  turning.reset()
  enter(:watching)
}

pub fn stop_watching() {
  claim never uses Storage.set

  @watched = none
  enter(:over)
}

// The replay pauses at a moment that's chosen, so that it can be looked at.
pub fn go_to(step: Int) {
  claim never uses Storage.set

  if @phase == :watching { @phase = :watching_paused }
  show_step(step)
}

fn show_step(step: Int) {
  if edit @watched is some(replay) {
    replay.go_to(step)
    @pace = Pace()
    @recent = Afterglow.recalled(replay.recording.log, replay.step, replay.game.moon_orbit)
  }
}

pub fn toggle_hurry() { @is_hurrying = not @is_hurrying }

pub fn steer_to(orbit: F64) {
  if @phase == :playing { @steering.aim_at(orbit) }
}

pub fn press(direction: Direction) {
  if @phase == :playing { @steering.press(direction) }
}

pub fn release(direction: Direction) { @steering.release(direction) }

task run_clock {
  run while @phase is :menu | :playing | :ending | :watching

  var last_frame = await Window.next_frame()
  loop {
    now = await Window.next_frame()

    // A hidden tab gets no frames, so a long gap counts as a short one.
    seconds = min(now - last_frame, 100.0) / 1000.0
    match @phase {
      :menu => show_off(seconds)
      :playing => play(seconds)
      :ending => linger(seconds)
      :watching => play_back(seconds)
      :worlds | :paused | :over | :watching_paused => {}
    }

    last_frame = now
  }
}

fn play(seconds: F64) {
  advance(if @is_hurrying { seconds * hurry } else { seconds })
  if @game.status() != :growing { return finish() }
  if @game.seconds >= @saved_at + seconds_between_saves { save(is_routine: true) }
}

fn finish() {
  @phase = :ending
  unfinished.delete_ended(@game_id)
  records.save_win(@game)
  if @game.status() == :grown {
    worlds.save(@recording)
    sound.celebrate()
  }
}

fn play_back(seconds: F64) {
  claim never uses Storage.set

  advance(if @is_hurrying { seconds * hurry } else { seconds })
  if @watched?.is_at_end() == true { @phase = :watching_paused }
}

fn linger(seconds: F64) {
  advance(seconds)
  @ending_share += seconds / ending_seconds
  if @ending_share >= 1.0 { @phase = :over }
}

fn show_off(seconds: F64) {
  if showpiece.is_still() { return }
  if @game.status() != :growing { set_up(new_game(showpiece.level)) }
  @steering.aim_at(showpiece.aim(@game))
  advance(seconds)
}

fn advance(seconds: F64) {
  step = @watched?.step else @recording.steps()
  turning.advance(seconds, step, @game.moon_orbit, @phase != :menu)
  var events = if edit @watched is some(replay) {
    @pace.watch(seconds, edit replay)
  } else {
    @pace.play(seconds, edit @recording, edit @steering)
  }

  for edit event in events { event.at = @pace.shown(@game, event.at) }
  @recent.advance(seconds, @game.moon_orbit, events)
  if @phase != :menu { sound.hear(events) }
}

// The dust shouldn't be ruined while the player is in another window.
task pause_when_away {
  loop {
    await Window.wait_for(["blur"])
    pause()
  }
}
