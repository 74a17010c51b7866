// A game together with how it was steered, from which any of its moments can be had again.
import ./clock { steps_in_a_second }
import ./game { Event, Game }

// At first there's a still for every five seconds. A long game keeps no more than `most_stills`,
// which are then further apart.
const first_spacing = 5 * steps_in_a_second
const most_stills = 128

// The game as it stood after this many steps.
pub data Still { step: Int, game: Game }

// An event, with the number of steps that had been taken once it had happened.
pub data Entry { step: Int, event: Event }

pub type Recording {
  pub readonly start: Game,
  // This has the orbit that the moon was heading for in each step.
  pub readonly aims: List<F64> = [],
  pub readonly game: Game,
  pub readonly log: List<Entry> = [],
  // This is how often the player has gone back. What was taken back leaves no other trace.
  pub readonly times_back: Int = 0,
  stills: List<Still> = [],
  spacing: Int = first_spacing,
}
  // The game and each still are just what the recorded steering makes of the start.
  claim identical(some(@game), played(@start, @aims))
  claim every still in @stills { is_true_to(still, @start, @aims) }

pub fn Recording.new(start: Game, times_back: Int = 0) -> Recording {
  claim identical(result.start, start) and result.aims.is_empty()
  claim result.times_back == times_back

  Recording { start, game: start, times_back }
}

pub fn Recording.steps(self) -> Int { @aims.size }

// The orbit that the moon was heading for once this many steps had been taken.
pub fn Recording.aim_at(self, step: Int) -> F64 {
  if step == 0 { @start.moon_orbit } else { @aims[step - 1] }
}

// Takes one step of the game, unless it's over.
pub fn Recording.advance(edit self, aim: F64) -> List<Event> {
  claim identical(@start, old @start) and @times_back == old @times_back
  claim if old @game.status() == :growing {
    identical(@aims, old @aims + [aim])
  } else {
    identical(self, old self)
  }

  if @game.status() != :growing { return [] }
  events = @game.advance(aim)
  @aims.push(aim)
  step = @aims.size
  for event in events { @log.push(Entry { step, event }) }
  if step % @spacing == 0 { @stills.push(Still { step, game: @game }) }
  if @stills.size > most_stills {
    spacing = 2 * @spacing
    @stills.retain(still => still.step % spacing == 0)
    @spacing = spacing
  }

  events
}

// Takes back every step after `step`. Returns false if there's none, or the game is over.
pub fn Recording.go_back(edit self, step: Int) -> Bool {
  require step >= 0
  claim result == (step < old @aims.size and old @game.status() == :growing)
  claim if not result { identical(self, old self) }
  claim if result {
    identical(@start, old @start)
      and identical(@aims, (old @aims)[..step])
      and @times_back == old @times_back + 1
  }

  // The game is just as it stood then, and nothing that happened later is remembered.
  claim if result {
    is_true_to(Still { step, game: @game }, old @start, old @aims)
  }

  claim if result {
    identical(@log, (old @log).filter(entry => entry.step <= step))
  }

  if step >= @steps() or @game.status() != :growing { return false }
  earlier = @still_by(step)
  var game = earlier.game
  for at in earlier.step..step { _ = game.advance(@aims[at]) }
  @game = game
  @aims.truncate(step)
  @log.retain(entry => entry.step <= step)
  @stills.retain(still => still.step <= step)
  @times_back += 1
  true
}

// The latest still that's no later than `step`, or else the start.
pub fn Recording.still_by(self, step: Int) -> Still {
  require step >= 0
  claim result.step <= step and is_true_to(result, @start, @aims)

  if step >= @steps() { return Still { step: @steps(), game: @game } }
  @stills.last_where(still => still.step <= step) else Still { step: 0, game: @start }
}

// An unbroken game, which takes one step for each aim. It's optional only because a claim can't
// count on ordinary code to return.
pub spec fn played(start: Game, aims: [F64]) -> Game? {
  decreases aims.size

  aim = aims.last() else return start
  stepped(try played(start, aims[..aims.size - 1]), aim)
}

fn stepped(take game: Game, aim: F64) -> Game? {
  _ = game.advance(aim)
  game
}

pub spec fn is_true_to(still: Still, start: Game, aims: [F64]) -> Bool {
  0 <= still.step <= aims.size and identical(some(still.game), played(start, aims[..still.step]))
}
