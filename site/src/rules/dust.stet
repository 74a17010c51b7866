// All of a ring's grains, and the only code that can join them, part them or lose them.
import ./body { Body }
import ./history { History, Lineage, Merger, the_past_stays, times_in }
import ./motion { Motion, relative_speed }

// Dust is lost beyond the inner limit, beyond the outer one, or by being ground away.
pub type Cause = heat | dark | collision

// A body that left the ring, with the time at which it did and how far from the star it was.
pub data Loss { lineage: Lineage, seconds: F64, distance: F64, cause: Cause }

pub type Dust {
  pub readonly total: Size,
  // Bodies that meet at this speed or less stick together.
  pub readonly sticking_speed: F64,
  pub readonly bodies: List<Body>,
  pub readonly lost: List<Loss>,
  pub readonly history: History,
}
  // Every grain is in exactly one place, and there are no others.
  claim every grain: Int {
    in_bodies(@history.mergers, @bodies, grain) + in_lost(@history.mergers, @lost, grain)
      == if 0 <= grain < @total { 1 } else { 0 }
  }
  // The sizes that the player sees add up to the total.
  claim @bodies.sum(body => body.lineage.size) + @lost.sum(gone => gone.lineage.size) == @total
  // Every clump was made by a recorded merger, and every recorded merger was gentle.
  claim every body in @bodies { @history.knows(body.lineage) }
  claim every gone in @lost { @history.knows(gone.lineage) }
  claim every merger in @history.mergers { merger.speed <= @sticking_speed }

spec fn in_bodies(mergers: [Merger], bodies: [Body], grain: Int) -> Int {
  bodies.sum(body => times_in(mergers, body.lineage.origin, grain))
}

spec fn in_lost(mergers: [Merger], lost: [Loss], grain: Int) -> Int {
  lost.sum(gone => times_in(mergers, gone.lineage.origin, grain))
}

pub type Collision = missed | stuck | shattered

// Makes a loose grain for each motion.
pub fn Dust.new(grains: [Motion], sticking_speed: F64) -> Dust {
  claim result.total == grains.size and result.bodies.size == grains.size
  claim result.lost.is_empty() and result.history.mergers.is_empty()
  claim identical(result.sticking_speed, sticking_speed)

  var dust = Dust { total: 0, sticking_speed, bodies: [], lost: [], history: History() }
  for motion in grains { dust.add_grain(motion) }

  dust
}

fn Dust.add_grain(edit self, motion: Motion) {
  @bodies.push(Body(Lineage.grain(@total, motion.orbit), motion))
  @total += 1
}

// Whether nothing but the bodies differs, so that no grain was lost and nothing merged.
spec fn Dust.has_the_records_of(self, other: Dust) -> Bool {
  identical(self, Dust { ..other, bodies: @bodies })
}

// How many mergers have been undone. Each merger leaves one body fewer, in the ring or lost, so
// any more bodies than that are pieces that broke off.
pub spec fn Dust.seams_opened(self) -> Int {
  @bodies.size + @lost.size - (@total - @history.mergers.size)
}

pub fn Dust.drift(edit self, seconds: F64, moon_orbit: F64) {
  claim @has_the_records_of(old self) and @bodies.size == old @bodies.size

  // Each body moves, and stays the body that it was. So no clump breaks on its way.
  claim every index, body in old @bodies {
    identical(@bodies[index].lineage, body.lineage)
      and identical(@bodies[index].motion, body.motion.after(seconds, moon_orbit, body.drag))
      and identical(@bodies[index].clearing, max(body.clearing - seconds, 0.0))
      and identical(@bodies[index].last_step, seconds)
  }

  for index in 0..@bodies.size { @bodies[index].drift(seconds, moon_orbit) }
}

// Settles what happens between two bodies at the time `seconds`. The clump that they make, or else
// the heavier of them, takes the first one's place. Wreckage is added at the end, and the last body
// moves to the second one's place if nothing is left there.
pub fn Dust.collide(edit self, first: Int, second: Int, seconds: F64) -> Collision {
  require 0 <= first < second < @bodies.size

  spec a = old @bodies[first]
  spec b = old @bodies[second]
  spec heavier = if a.size() >= b.size() { a } else { b }
  spec lighter = if a.size() >= b.size() { b } else { a }
  spec speed = relative_speed(a.motion, b.motion)

  // Relative speed alone decides what comes of a touch.
  claim (result == :missed) == not a.touches(b)
  claim (result == :stuck) == (a.touches(b) and speed <= @sticking_speed)
  claim if result == :missed { identical(self, old self) }

  // The history gains an entry just when two bodies stick, and it tells what happened.
  claim if result == :stuck {
    identical(@history.mergers, old @history.mergers + [merger_between(a, b, seconds, speed)])
      and @bodies[first].lineage.origin == :merger(old @history.mergers.size)
      and @bodies[first].size() == a.size() + b.size()
  } else {
    identical(@history, old @history)
  }

  // No clump comes whole through a fast collision.
  claim if result == :shattered {
    (heavier.size() == 1 or @bodies[first].size() < heavier.size())
      and (lighter.size() == 1 or @bodies[second].size() < lighter.size())
  }

  // A fast collision grinds away one grain of the lighter body. No other collision loses any.
  claim if result == :shattered {
    @has_ground(old self, lighter.lineage, seconds)
  } else {
    identical(@lost, old @lost)
  }

  // The other bodies are left alone, though the last one may have a new place.
  claim if result == :stuck {
    @bodies.size == old @bodies.size - 1
  } else {
    @bodies.size >= old @bodies.size - 1
  }

  claim every other, body in old @bodies {
    place = if other < @bodies.size { other } else { second }
    other == first or other == second or identical(@bodies[place], body)
  }

  // No collision changes the total, or the rules for the next.
  claim @total == old @total and identical(@sticking_speed, old @sticking_speed)

  if not @bodies[first].touches(@bodies[second]) { return :missed }
  impact = relative_speed(@bodies[first].motion, @bodies[second].motion)
  if impact <= @sticking_speed {
    @merge(first, second, seconds, impact)
    :stuck
  } else {
    @smash(first, second, seconds, impact)
    :shattered
  }
}

// Whether the one new loss since `before` is a grain of `body`, ground away at the time `seconds`.
spec fn Dust.has_ground(self, before: Dust, body: Lineage, seconds: F64) -> Bool {
  loss = @lost.last() else return false
  :grain(number) = loss.lineage.origin else return false
  identical(@lost, before.lost + [loss])
    and loss.cause == :collision
    and identical(loss.seconds, seconds)
    and times_in(before.history.mergers, body.origin, number) >= 1
}

fn merger_between(a: Body, b: Body, seconds: F64, speed: F64) -> Merger {
  claim identical((result.seconds, result.speed), (seconds, speed))
  claim identical((result.larger, result.smaller), (a.lineage, b.lineage))
    or identical((result.larger, result.smaller), (b.lineage, a.lineage))

  if a.size() >= b.size() {
    Merger { larger: a.lineage, smaller: b.lineage, seconds, speed }
  } else {
    Merger { larger: b.lineage, smaller: a.lineage, seconds, speed }
  }
}

fn Dust.merge(edit self, first: Int, second: Int, seconds: F64, speed: F64) {
  proved require 0 <= first < second < @bodies.size and speed <= @sticking_speed

  (a, b) = (@bodies[first], @bodies[second])
  merger = merger_between(a, b, seconds, speed)
  spec before = self
  lineage = @history.record(merger)
  @bodies[first] = Body(lineage, a.motion.blended(b.motion, a.share_in(b)))
  _ = @bodies.swap_remove(second)

  prove every grain: Int {
    in_bodies(@history.mergers, @bodies, grain)
        == in_bodies(before.history.mergers, before.bodies, grain)
      and in_lost(@history.mergers, @lost, grain) == in_lost(before.history.mergers, @lost, grain)
  } by {
    before.trees_outlast(merger, grain)
  }
}

// Recording a merger moves no grain into or out of the family trees that are there already.
proof fn Dust.trees_outlast(self, merger: Merger, grain: Int) {
  spec before = @history.mergers
  spec after = before + [merger]
  claim in_bodies(after, @bodies, grain) == in_bodies(before, @bodies, grain)
  claim in_lost(after, @lost, grain) == in_lost(before, @lost, grain)
  claim every body in @bodies {
    times_in(after, body.lineage.origin, grain) == times_in(before, body.lineage.origin, grain)
  }

  prove every body in @bodies {
    times_in(after, body.lineage.origin, grain) == times_in(before, body.lineage.origin, grain)
  } by {
    the_past_stays(before, merger, body.lineage.origin, grain)
  }

  // The same goes for the bodies that were lost.
  prove every gone in @lost {
    times_in(after, gone.lineage.origin, grain) == times_in(before, gone.lineage.origin, grain)
  } by {
    // A lost body's tree is made of earlier mergers too.
    the_past_stays(before, merger, gone.lineage.origin, grain)
  }
}

// A faster collision, or one between heavier bodies, opens more seams.
fn Dust.smash(edit self, first: Int, second: Int, seconds: F64, speed: F64) {
  proved require 0 <= first < second < @bodies.size

  (a, b) = (@bodies[first], @bodies[second])
  (heavier, lighter) = if a.size() >= b.size() { (a, b) } else { (b, a) }
  violence = 2.0 * (speed / @sticking_speed).powi(2) * F64(lighter.size()).sqrt()
  seams = (violence - 1.0).to_int_clamped(1, 100)
  @bodies[first] = heavier.bounced_off(lighter)
  @bodies[second] = lighter.bounced_off(heavier)
  @shatter(first, seams, speed / 200.0)
  @grind(second, seconds, speed / -200.0)

  // Grinding a clump has opened its first seam.
  if lighter.size() > 1 and seams > 1 { @shatter(second, seams - 1, speed / 200.0) }
}

// Loses one grain of a body. A clump gives up a chip, and that chip a smaller one, until the latest
// is a single grain. So what's left is still bodies that once existed.
fn Dust.grind(edit self, index: Int, seconds: F64, throw: F64) {
  proved require 0 <= index < @bodies.size

  spec ground = old @bodies[index]
  claim @has_ground(old self, ground.lineage, seconds)
  claim identical(self, Dust { ..old self, bodies: @bodies, lost: @lost })
  claim if ground.size() == 1 {
    @bodies.size == old @bodies.size - 1
  } else {
    @bodies.size >= old @bodies.size and @bodies[index].size() < ground.size()
  }

  claim every other, body in old @bodies {
    other == index or identical(@bodies[if other < @bodies.size { other } else { index }], body)
  }

  var chip = index
  while @bodies[chip].size() > 1 {
    invariant if chip == index {
      identical(@bodies, old @bodies)
    } else {
      old @bodies.size <= chip == @bodies.size - 1 and @bodies[index].size() < ground.size()
    }

    // The chip has only grains of the body that's being ground.
    invariant every grain: Int {
      times_in(@history.mergers, @bodies[chip].lineage.origin, grain)
        <= times_in(@history.mergers, ground.lineage.origin, grain)
    }

    @crack(chip, throw)
    chip = @bodies.size - 1
  }

  @lose(chip, seconds, :collision)
}

// A clump breaks along the seams of its latest mergers, so each piece is a body that once existed
// and has its own family tree. The pieces are thrown to each side in turn.
fn Dust.shatter(edit self, index: Int, seams: Int, throw: F64) {
  proved require 0 <= index < @bodies.size and seams >= 1
  claim @has_the_records_of(old self) and @bodies.size >= old @bodies.size
  claim @bodies[index].size() == 1 or @bodies[index].size() < old @bodies[index].size()
  claim every other, body in old @bodies { other == index or identical(@bodies[other], body) }
  claim identical(@bodies[index].clearing, old @bodies[index].clearing)

  for seam in 0..seams {
    invariant @bodies[index].size() <= max(old @bodies[index].size() - seam, 1)

    @crack(index, throw * (F64(seam) * 2.4).cos())
  }
}

fn Dust.crack(edit self, index: Int, throw: F64) {
  proved require 0 <= index < @bodies.size

  merger = @history.merger_of(@bodies[index].lineage) else return
  (core, chip) = @bodies[index].split(merger.larger, merger.smaller, throw)
  @bodies[index] = core
  @bodies.push(chip)
}

// Throws a body onto an orbit that's `by` further from the star, and breaks it if it's a clump.
pub fn Dust.scatter(edit self, index: Int, by: F64) {
  require 0 <= index < @bodies.size
  claim @has_the_records_of(old self) and @bodies.size >= old @bodies.size
  claim @bodies[index].size() == 1 or @bodies[index].size() < old @bodies[index].size()
  claim @bodies[index].is_wreckage()

  // The other bodies are left alone.
  claim every other, body in old @bodies { other == index or identical(@bodies[other], body) }

  @bodies[index] = @bodies[index].flung(by)
  @shatter(index, 16, 1.0)
}

// Records a body as lost at the time `seconds`. The last body moves to its place.
pub fn Dust.lose(edit self, index: Int, seconds: F64, cause: Cause) {
  require 0 <= index < @bodies.size

  spec stray = old @bodies[index]
  spec loss = Loss { lineage: stray.lineage, seconds, distance: stray.motion.distance, cause }
  claim identical(@lost, old @lost + [loss])
  claim identical(self, Dust { ..old self, bodies: @bodies, lost: @lost })

  // The other bodies are left alone.
  claim @bodies.size == old @bodies.size - 1
  claim every other, body in old @bodies {
    other == index or identical(@bodies[if other < @bodies.size { other } else { index }], body)
  }

  gone = @bodies.swap_remove(index)
  @lost.push(Loss { lineage: gone.lineage, seconds, distance: gone.motion.distance, cause })
}

// Where the grains are.
pub data Census { loose: Int, clumped: Int, lost: Int }

pub fn Dust.census(self) -> Census {
  claim result.loose + result.clumped + result.lost == @total
  claim result.loose == @bodies.count(body => body.lineage.origin is :grain(_))
  claim result.lost == @lost.sum(gone => gone.lineage.size)

  var loose = 0, clumped = 0
  for at, body in @bodies {
    invariant loose + clumped == @bodies[..at].sum(done => done.lineage.size)

    if body.size() == 1 { loose += 1 } else { clumped += body.size() }
  }

  Census { loose, clumped, lost: @lost.sum(gone => gone.lineage.size) }
}

// How many of the lost grains each cause took.
pub data Toll { heat: Int = 0, dark: Int = 0, collision: Int = 0 }

pub fn Dust.toll(self) -> Toll {
  claim result.heat + result.dark + result.collision == @lost.sum(gone => gone.lineage.size)
  claim result.heat == lost_to(@lost, :heat) and result.dark == lost_to(@lost, :dark)
  claim result.collision == lost_to(@lost, :collision)

  var toll = Toll {}
  for gone in @lost {
    match gone.cause {
      :heat => toll.heat += gone.lineage.size
      :dark => toll.dark += gone.lineage.size
      :collision => toll.collision += gone.lineage.size
    }
  }

  toll
}

spec fn lost_to(lost: [Loss], cause: Cause) -> Int {
  lost.sum(gone => if gone.cause == cause { gone.lineage.size } else { 0 })
}

// A tie goes to collisions, which throw dust toward both limits, and then to the heat.
pub fn Toll.greatest(self) -> Cause {
  claim max(@heat, max(@dark, @collision)) == match result {
    :heat => @heat
    :dark => @dark
    :collision => @collision
  }

  if @collision >= max(@heat, @dark) { :collision } else if @heat >= @dark { :heat } else { :dark }
}

// The most grains that any body has had, even if it has since been broken or lost.
pub fn Dust.largest_ever(self) -> Int {
  claim every merger in @history.mergers { merger.larger.size + merger.smaller.size <= result }
  claim every body in @bodies { body.size() <= result }
  claim every gone in @lost { gone.lineage.size <= result }
  claim result == 1
    or any merger in @history.mergers { merger.larger.size + merger.smaller.size == result }

  greatest = @history.mergers.max_by(it => it.larger.size + it.smaller.size) else return 1
  greatest.larger.size + greatest.smaller.size
}

// The body in the ring that has this lineage. There's none before it's made, or while it's part of
// another, in pieces or lost.
pub fn Dust.body_of(self, lineage: Lineage) -> Body? {
  claim (result is none) == every body in @bodies { body.lineage.origin != lineage.origin }
  claim if result is some(found) {
    found.lineage.origin == lineage.origin and any body in @bodies { identical(body, found) }
  }

  @bodies.first_where(body => body.lineage.origin == lineage.origin)
}

// The body with the most grains, or none if they've all been lost.
pub fn Dust.largest(self) -> Body? {
  claim (result is none) == @bodies.is_empty()
  claim if result is some(largest) {
    (any body in @bodies { identical(body, largest) })
      and every body in @bodies { body.size() <= largest.size() }
  }

  @bodies.max_by(body => body.size())
}

// How many grains that body has, or 0 if there's none.
pub fn Dust.largest_size(self) -> Int { @largest()?.lineage.size else 0 }
