import random
import ./body { radius_of }
import ./levels { levels }
import ./pilot { Herder, herded }

fn game_of(grains: [Motion], target: Int, moon_orbit: F64 = 1.55) -> Game {
  staged(Dust(grains, 35.0), target, moon_orbit: moon_orbit)
}

// Only this module can build a game that's under way, so other tests get theirs here.
pub fn staged(
  dust: Dust,
  target: Int,
  moon_orbit: F64 = 1.5,
  seconds: F64 = 0.0,
  fast_collisions: Int = 0,
) -> Game {
  Game { level: Level { ..levels[0], target }, dust, moon_orbit, seconds, fast_collisions }
}

// Takes all the steps in `seconds`, with one aim.
fn Game.run(edit self, seconds: F64, aim: F64) -> List<Event> {
  var events = List<Event>()
  for _ in 0..(seconds / step_seconds).round().to_int_clamped() { events.extend(@advance(aim)) }
  events
}

test "the moon takes time to change its orbit, and stays within its limits" {
  var game = game_of([Motion.circling(1.0, 3.0), Motion.circling(1.0, 2.0)], 2)
  _ = game.run(0.5, 0.0)
  expect game.moon_orbit.is_near(1.25, 1e-9) and game.seconds.is_near(0.5, 1e-9)
  _ = game.run(1.0, 9.0)
  expect game.moon_orbit.is_near(1.55, 1e-9)
}

test "the moon can't be steered into the star" {
  var game = game_of([Motion.circling(1.0, 3.0), Motion.circling(1.0, 2.0)], 2, moon_orbit: 0.4)
  _ = game.run(1.0, 0.0)
  expect game.moon_orbit.is_near(0.25, 1e-9)
}

test "a ring that the moon can't reach never collides" {
  var game = Game(Level { ..levels[0], bands: [levels.Band { inner: 0.6, lanes: 24 }] }, 1)
  expect game.run(30.0, 1.5).is_empty() and game.dust.census().loose == 1200
}

test "the moon throws a grain that it touches, and gathers nothing" {
  var game = game_of([Motion.circling(1.01, 0.0), Motion.circling(0.6, 2.0)], 2, moon_orbit: 1.0)
  expect game.advance(1.0).map(event => event.what) == [:scattered]
  expect game.dust.bodies[0].motion.orbit > 1.25 and game.dust.census().loose == 2
}

test "the moon touches a grain just when their edges meet, and throws it to its own side" {
  side = each(-1.0, 1.0)
  grains = [0.033, 0.034].map(gap => Motion.circling(1.0 + side * gap, 0.0))
  var dust = Dust(grains, 35.0), events = List<Event>()
  scatter_from_moon(edit dust, 1.0, edit events)
  expect dust.bodies.map(body => body.is_wreckage()) == [true, false]
  expect (dust.bodies[0].motion.orbit - 1.0) * side > 0.15
}

test "aiming at a grain doesn't touch it" {
  var game = game_of([Motion.circling(1.0, 0.0), Motion.circling(0.6, 2.0)], 2)
  expect game.advance(1.0).is_empty()
}

test "a moon that's nowhere touches nothing" {
  var dust = Dust([Motion.circling(1.0, 0.0)], 35.0), events = List<Event>()
  scatter_from_moon(edit dust, F64.nan(), edit events)
  expect events.is_empty()
}

test "the moon breaks up a clump that it touches, and in that step nothing is lost or merges" {
  var game = game_of(
    List.filled(4, Motion.circling(1.0, 0.0)) + [Motion.circling(0.6, 2.0)],
    5,
    moon_orbit: 1.0,
  )
  for second in reverse 1..4 { _ = game.dust.collide(0, second, 0.0) }
  expect game.advance(1.0).map(event => event.what) == [:scattered]
  expect game.dust.census().loose == 5
  expect game.dust.lost.is_empty() and game.dust.history.mergers.size == 3
}

test "dust is lost to the heat and to the dark, and too much of that ends the game" {
  orbits = [0.49, 0.51, 1.47, 1.49]
  var enough = game_of(orbits.map(orbit => Motion.circling(orbit, 2.0)), 2)
  var too_few = game_of(orbits.map(orbit => Motion.circling(orbit, 2.0)), 3)
  expect enough.advance(1.55).map(event => event.at.orbit) == [1.49, 0.49]
  expect enough.dust.lost.map(loss => loss.cause) == [:dark, :heat]
  _ = too_few.advance(1.55)
  expect enough.status() == :growing and too_few.status() == :ruined
}

test "each ring loses dust at its own inner limit, which moves only at the Waking Star" {
  (ring, seconds, limit) = each(
    (0, 0.0, 0.5),
    (0, 100.0, 0.5),
    (1, 100.0, 0.5),
    (2, 100.0, 0.5),
    (3, 0.0, 0.68),
    (3, 100.0, 0.68),
    (4, 0.0, 0.5),
    (4, 100.0, 0.8),
  )

  level = Level { ..levels[ring], target: 2 }
  grains = [limit - 0.001, limit + 0.001].map(orbit => Motion.circling(orbit, 2.0))
  var game = Game { level, dust: Dust(grains, level.sticking_speed), moon_orbit: 1.55, seconds }
  _ = game.advance(1.55)
  expect game.dust.bodies.map(body => body.lineage.origin) == [:grain(1)]
}

test "a clump that strays is lost whole" {
  var game = game_of([0.49, 0.49, 0.7].map(orbit => Motion.circling(orbit, 2.0)), 3)
  _ = game.dust.collide(0, 1, 0.0)
  expect game.advance(1.55).map(event => (event.what, event.size)) == [(:lost, 2)]
}

test "dust that's right on a limit is kept" {
  var game = game_of([Motion.circling(0.5, 2.0), Motion.circling(1.48, 2.0)], 2)
  expect game.advance(1.55).is_empty()
}

test "the heat stops growing at the outer limit" {
  expect Game { ..Game(levels[4], 1), seconds: 1e9 }.heat() == 1.48
}

test "the clock stops at the merger that completes the world" {
  var game = game_of([Motion.circling(0.7, 1.0), Motion.circling(0.7, 1.005)], 2)
  events = game.run(1.0, 1.55)
  expect events.map(event => (event.what, event.size)) == [(:merged(0.0), 2)]
  expect game.status() == :grown and game.seconds == 0.02
  expect game.run(1.0, 1.55).is_empty() and game.seconds == 0.02
}

test "a merger bears the time of its own step" {
  // The inner grain gains 0.02 radians a second, and touches once it's within 0.01395.
  grains = [Motion.circling(0.7, 1.0), Motion.circling(0.705, 1.0201), Motion.circling(0.9, 2.0)]
  var game = game_of(grains, 3)
  _ = game.run(1.0, 1.55)
  expect game.dust.history.mergers[0].seconds.is_near(0.32, 1e-9)
  expect game.seconds.is_near(1.0, 1e-9)
}

test "collisions in one step are each settled, between the right bodies" {
  // Grains 0 and 5 are together, and so are 1 and 3, and 2 and 4. Only grain 3 is fast.
  var grains = [1.0, 2.0, 3.0, 2.0, 3.0, 1.0, -2.0].map(angle => Motion.circling(0.7, angle))
  grains[3].climb = 0.5
  var game = game_of(grains, 7)
  _ = game.advance(1.55)
  expect game.dust.history.mergers.map(merger => (merger.larger.origin, merger.smaller.origin))
    == [(:grain(0), :grain(5)), (:grain(2), :grain(4))]
  expect game.fast_collisions == 1
}

test "grinding away the last bodies in the list leaves each waiting collision its own two" {
  // Grains 0 and 5 are together, and so are 1 and 4, and 2 and 3. Only grains 2 and 3 are gentle.
  var grains = [1.0, 2.0, 3.0, 3.0, 2.0, 1.0, -2.0].map(angle => Motion.circling(0.7, angle))
  for fast in [4, 5] { grains[fast].climb = 0.5 }
  var game = game_of(grains, 5)
  _ = game.advance(1.55)
  expect game.dust.lost.map(loss => (loss.lineage.origin, loss.seconds, loss.cause))
    == [(:grain(5), 0.02, :collision), (:grain(4), 0.02, :collision)]
  expect game.dust.history.mergers.map(merger => merger.smaller.origin) == [:grain(3)]
  expect game.status() == :growing
}

test "fast collisions are counted" {
  bullet = Motion { ..Motion.circling(0.7, 1.0), climb: 0.5 }
  var game = game_of([Motion.circling(0.7, 1.0), bullet], 2)
  _ = game.advance(1.55)
  _ = game.advance(1.55)
  expect game.fast_collisions == 1
}

test "a fast grain breaks a clump that it reaches between two steps" {
  // At 200 m/s, one step takes it from 0.02 short of the clump to 0.02 past it.
  bullet = Motion { orbit: 1.0, distance: 0.98, angle: 2.0, climb: 2.0 }
  var game = game_of([Motion.circling(1.0, 2.0), bullet, Motion.circling(1.0, 2.0)], 3)
  _ = game.dust.collide(0, 2, 0.0)
  _ = game.advance(1.55)
  expect game.fast_collisions == 1 and game.dust.census().loose == 2
}

// How near two bodies come while each moves evenly from one place to another, found by looking a
// hundred times along the way.
fn nearest_on_the_way(a: (Motion, Motion), b: (Motion, Motion)) -> F64 {
  var nearest = motion.separation(a.0, b.0)
  for look in 1..=100 {
    share = F64(look) / 100.0
    nearest = min(nearest, motion.separation(a.0.blended(a.1, share), b.0.blended(b.1, share)))
  }

  nearest
}

// Something that's close to a place, and moving across the ring at up to 400 m/s.
fn passerby(place: Motion, reach: F64, edit rng: random.Rng) -> Motion {
  distance = place.distance + (reach + 0.08) * (2.0 * rng.float() - 1.0)
  angle = motion.wrapped(place.angle + 1.5 * reach / place.distance * (2.0 * rng.float() - 1.0))
  Motion { orbit: distance, distance, angle, climb: 8.0 * rng.float() - 4.0 }
}

test "two bodies collide just if their edges meet on the way, at any speed" (seed: u16) {
  var rng = random.new(seed)
  for _ in 0..50 {
    size = if rng.chance(0.5) { 1 } else { rng.between(2, 60) }
    reach = radius_of(size) + radius_of(1)
    place = Motion {
      ..Motion.circling(0.75 + 0.5 * rng.float(), 1.0 + 4.0 * rng.float()),
      climb: 4.0 * rng.float() - 2.0,
    }

    var game = game_of([passerby(place, reach, edit rng)] + List.filled(size, place), size + 1)
    for last in reverse 2..=size { _ = game.dust.collide(1, last, 0.0) }

    paths = game.dust.bodies.map(it => (it.motion, it.motion.after(step_seconds, 1.55, it.drag)))
    nearest = nearest_on_the_way(paths[0], paths[1])
    collisions = game.advance(1.55).size
    if nearest < 0.95 * reach { expect collisions == 1 }
    if nearest > 1.05 * reach { expect collisions == 0 }
  }
}

test "the moon scatters a grain just if their edges meet on the way" (seed: u16) {
  var rng = random.new(seed)
  for _ in 0..50 {
    moon = Motion.circling(0.75 + 0.5 * rng.float(), 0.0)
    grain = passerby(moon, 0.0335, edit rng)
    var game = game_of([grain, Motion.circling(1.0, 3.0)], 2, moon_orbit: moon.orbit)

    nearest = nearest_on_the_way((grain, grain.after(step_seconds, moon.orbit, 1.0)), (moon, moon))
    touches = game.advance(moon.orbit).size
    if nearest < 0.95 * 0.0335 { expect touches == 1 }
    if nearest > 1.05 * 0.0335 { expect touches == 0 }
  }
}

type Course = List<u8> where it.size <= 20

test "however the moon is steered, nothing panics and no place stops being a number" (
  seed: u16,
  course: Course,
) {
  set_time_limit(120s)
  bands = [levels.Band { inner: 0.7, lanes: 3 }]
  var game = Game(Level { ..levels[4], bands, target: 50, moon_start: 0.85 }, seed)
  for aim in course {
    _ = game.run(0.5, 0.4 + F64(aim) / 400.0)
    expect game.dust.bodies.all(
      body => body.motion.ripple_speed().is_finite() and body.motion.angle.abs() < 3.15
    )
    expect game.dust.lost.all(loss => loss.distance.is_finite())
  }
}

test "each ring can be won by following an edge" {
  set_time_limit(120s)
  level = levels[each(0..5)]
  game = herded(level, 1)
  expect game.status() == :grown and game.seconds <= F64(level.par_seconds) + 30.0
}

test "no ring is won by leaving the moon where it starts" {
  set_time_limit(120s)
  level = levels[each(0..5)]
  var game = Game(level, 1)
  _ = game.run(150.0, level.moon_start)
  expect game.status() != :grown
}

test "crowding the dust ruins the first ring" {
  set_time_limit(120s)
  expect herded(levels[0], 1, herder: Herder { clearance: -0.1 }).status() == :ruined
}
