// The game that the session has open, with the hand that steers it, and its saving. It's the
// player's game, a kept world's, or the pilot's behind the menu.
import page
import ./helm { Direction, Helm }
import ./pace { Pace }
import ./records
import ./rules/clock { step_ten_seconds_before }
import ./rules/game { Event, Game }
import ./rules/kept { kept_of }
import ./rules/levels { Level }
import ./rules/recording { Recording }
import ./showpiece
import ./unfinished { Unfinished }
import ./worlds

// A game that's being played is saved this often, by its own clock.
const seconds_between_saves = 4.0

// The helm has a variable of its own, so that steering doesn't redraw all that reads the recording.
pub var recording = lay_out(showpiece.level, none)
pub var helm = Helm(showpiece.level.moon_start)
var id = ""
var saved_at = 0.0

// Every game is opened here. Only one that will be saved needs an id.
pub fn open(take next: Recording, id: Str = "") {
  @helm = Helm(next.game.moon_orbit)
  @id = id
  @saved_at = next.game.seconds
  @recording = next
}

pub fn open_new(level: Level, layout: Int?) { open(lay_out(level, layout), id: page.uuid()) }
pub fn open_showpiece() { open(lay_out(showpiece.level, none)) }

// The unfinished game has been played again as far as it was saved.
pub fn open_unfinished(take restored: Recording, saved: Unfinished) {
  open(restored, id: saved.id)
  @helm = Helm(saved.aim, has_steered: saved.has_steered)
}

// With no `layout`, a new one is drawn.
fn lay_out(level: Level, layout: Int?) -> Recording {
  Recording(Game(level, layout else Random.below(1_000_000)))
}

pub fn aim_at(orbit: F64) { @helm.aim_at(orbit) }
pub fn press(direction: Direction) { @helm.press(direction) }
pub fn release(direction: Direction) { @helm.release(direction) }
pub fn let_go() { @helm.let_go() }

pub fn play(seconds: F64, edit pace: Pace) -> List<Event> {
  pace.play(seconds, edit @recording, edit @helm)
}

// Goes back ten seconds, and lets go of any key. Gives false if there was nothing to take back.
pub fn go_back() -> Bool {
  step = step_ten_seconds_before(@recording.steps(), @recording.game.seconds)
  if not @recording.go_back(step) { return false }
  @helm = Helm(@recording.aim_at(step), has_steered: @helm.has_steered)
  true
}

pub fn save(is_routine: Bool = false) {
  @saved_at = @recording.game.seconds
  moment = Unfinished {
    id: @id,
    seconds: @saved_at,
    aim: @helm.aim,
    has_steered: @helm.has_steered,
    game: kept_of(@recording),
  }

  unfinished.save(moment, is_routine)
}

pub fn save_if_due() {
  if @recording.game.seconds >= @saved_at + seconds_between_saves { save(is_routine: true) }
}

// A game that has ended can't be continued, and only a win leaves anything behind.
pub fn save_outcome() {
  unfinished.delete_ended(@id)
  if @recording.game.status() == :grown {
    records.save_win(@recording.game)
    worlds.save(@recording)
  }
}
