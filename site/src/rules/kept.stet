// What's saved of a game, which is its layout and its steering. No body, merger or loss is ever
// read from storage. They come from playing the game again, so the rules hold whatever was saved.
import json { Json }
import ./fingerprint { fingerprint }
import ./game { Game }
import ./levels { Level, levels }
import ./recording { Recording }

// Steps in a row that had one aim.
pub data Stint { aim: F64, steps: Int } where steps >= 1
pub Stint is Json

pub data Kept {
  // The rings go by their titles.
  ring: Text,
  layout: Int,
  // A new par doesn't change how a game plays out, so the game keeps its own, and its medal.
  par_seconds: Int,
  course: List<Stint>,
  fingerprint: u32,
  // The course has none of the steps that were taken back, so it can't tell this.
  times_back: Int = 0,
}

pub Kept is Json

// Why a kept game can't be opened.
pub type Flaw = damaged | plays_differently

// What there is to save of a recording.
pub fn kept_of(recording: Recording) -> Kept {
  claim identical(aims_of(result.course), recording.aims)
  claim result.ring == recording.start.level.title and result.layout == recording.start.layout
  claim result.times_back == recording.times_back

  start = recording.start
  Kept {
    ring: start.level.title,
    layout: start.layout,
    par_seconds: start.level.par_seconds,
    course: course_of(recording.aims),
    fingerprint: fingerprint(recording.game),
    times_back: recording.times_back,
  }
}

fn course_of(aims: [F64]) -> List<Stint> {
  claim identical(aims_of(result), aims)

  var course = List<Stint>()
  for at, aim in aims {
    invariant identical(aims_of(course), aims[..at])

    if course.last() is some(latest) and latest.aim.bits() == aim.bits() {
      course[course.size - 1].steps += 1
    } else {
      course.push(Stint { aim, steps: 1 })
    }
  }

  course
}

// A kept game that's being played again. That goes a little at a time, so as not to freeze the
// page.
pub type Restoring {
  kept: Kept,
  recording: Recording,
  // This is the stint that it has reached, and how many of its steps have been taken.
  stint: Int = 0,
  taken: Int = 0,
}

pub fn Restoring.new(kept: Kept, rings: [Level] = levels) -> Restoring fails Flaw {
  ring = rings.first_where(level => level.title == kept.ring) else fail Flaw.plays_differently
  start = Game(Level { ..ring, par_seconds: kept.par_seconds }, kept.layout)
  Restoring { kept, recording: Recording(start, times_back: kept.times_back) }
}

pub fn Restoring.is_done(self) -> Bool {
  @stint == @kept.course.size or @recording.game.status() != :growing
}

pub fn Restoring.share_done(self) -> F64 {
  F64(@recording.steps()) / max(@kept.course.sum(stint => F64(stint.steps)), 1.0)
}

pub fn Restoring.advance(edit self, most_steps: Int) {
  for _ in 0..most_steps {
    if @is_done() { return }
    Stint { aim, steps } = @kept.course[@stint]
    _ = @recording.advance(aim)
    @taken += 1
    if @taken == steps { (@stint, @taken) = (@stint + 1, 0) }
  }
}

// The game is given out only if saving it now would write just what was saved then.
pub fn Restoring.finish(self) -> Recording fails Flaw {
  claim succeeds == (kept_of(@recording) == @kept)
  claim if succeeds { identical(result, @recording) }

  if kept_of(@recording) != @kept { fail Flaw.plays_differently }
  @recording
}

// From one start, two games that are kept alike are the same game, at every moment.
pub proof fn nothing_is_left_out(played: Recording, restored: Recording) {
  require identical(played.start, restored.start)
  require identical(kept_of(played), kept_of(restored))
  claim identical(played.aims, restored.aims) and identical(played.game, restored.game)
  claim played.times_back == restored.times_back
}

spec fn aims_of(course: [Stint]) -> [F64] {
  course.flat_map(stint => range_list(0, stint.steps).map(_ => stint.aim))
}
