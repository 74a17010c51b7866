// Measures what parking and herding achieve on every ring, and fails if a ring is out of tune.
//
//     stet build slow/balance.stet && tmp/balance
import parallel
import /site/src/rules/game { Game }
import /site/src/rules/levels { Level, levels }
import /site/src/rules/medals
import /site/src/rules/pilot { Herder }

const seeds = List.filled_by(20, seed => seed)

// The first is the pilot. The second keeps the red band just clear of every single grain.
const herders = [Herder {}, Herder { clearance: 0.005, percent: 0 }]

// A game that isn't won counts as taking forever.
data Outcome { seconds: F64, has_all_medals: Bool }

fn outcome_of(game: Game) -> Outcome {
  Outcome {
    seconds: if game.status() == :grown { game.seconds } else { F64.infinity() },
    has_all_medals: medals.earned(game).size == 3,
  }
}

data Tally { wins: Int, all_medals: Int, median_seconds: F64 }

fn tally(outcomes: [Outcome]) -> Tally {
  times = outcomes.map(outcome => outcome.seconds).sorted_by(seconds => seconds.ordered_bits())
  Tally {
    wins: times.count(seconds => seconds.is_finite()),
    all_medals: outcomes.count(outcome => outcome.has_all_medals),
    median_seconds: (times[(times.size - 1) / 2] + times[times.size / 2]) / 2.0,
  }
}

fn park(level: Level, orbit: F64, seconds: F64) -> Tally {
  tally(parallel.map(seeds, seed => outcome_of(pilot.parked(level, seed, orbit, seconds))))
}

fn herd(level: Level, herder: Herder) -> Tally {
  tally(parallel.map(seeds, seed => outcome_of(pilot.herded(level, seed, herder: herder))))
}

fn is_in_dust(level: Level, orbit: F64) -> Bool {
  level.bands.any(band => (orbit - band.middle()).abs() <= band.width() / 2.0 + 1e-9)
}

// Prints one figure, and returns how many were missed.
fn report(figure: Str, is_met: Bool) -> Int {
  Console.print("  {figure}{if is_met { "" } else { "  MISSED" }}")
  if is_met { 0 } else { 1 }
}

fn check_parking(level: Level, is_for_learning: Bool) -> Int {
  orbits = List.filled_by(27, notch => F64(notch + 5) / 20.0)
  in_dust = orbits.filter(orbit => is_in_dust(level, orbit)).map(orbit => park(level, orbit, 300.0))
  anywhere = orbits.map(orbit => park(level, orbit, 180.0))
  dust_wins = in_dust.map(it => it.wins).max() else panic("each band covers an orbit")
  wins = anywhere.map(it => it.wins).max() else panic("there are orbits")
  all_medals = anywhere.map(it => it.all_medals).max() else panic("there are orbits")
  report("parked in the dust: wins at most {dust_wins}", dust_wins <= 1) + report(
    "parked anywhere: wins at most {wins}, with all medals in at most {all_medals}",
    all_medals <= 5 and (is_for_learning or wins <= 5),
  )
}

fn check_herding(level: Level, herder: Herder) -> Int {
  Tally { wins, all_medals, median_seconds } = herd(level, herder)
  slips = [5.0, 20.0, 40.0, 60.0].map(at => herd(level, Herder { ..herder, slips_at: at }).wins)
  slip_wins = slips.min() else panic("there are slips")
  report(
    "herding past {herder.percent}% of the grains: wins {wins}, "
      + "in a median of {median_seconds.to_fixed(0)} s, with all medals in {all_medals}",
    wins >= 17 and median_seconds <= 150.0 and all_medals >= 5,
  ) + report("  with one slip: wins at least {slip_wins}", slip_wins > 10)
}

fn main() -> u8 {
  var missed = 0
  for number, level in levels {
    Console.print("{level.title}, of {seeds.size} layouts")
    missed += check_parking(level, number == 0)
    for herder in herders { missed += check_herding(level, herder) }
  }

  if missed == 0 { 0 } else { 1 }
}
