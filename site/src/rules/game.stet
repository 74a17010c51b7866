// One attempt at a ring: the moon, the dust and the clock.
import ./body { Body }
import ./clock { step_seconds }
import ./contacts
import ./dust { Dust, Loss }
import ./history { History }
import ./levels { Level }
import ./motion { Motion, relative_speed }

pub const moon_radius = 0.028
pub const nearest_orbit = 0.25
pub const furthest_orbit = 1.55

// Dust that strays further from the star than this is blown away.
pub const outer_limit = 1.48

// This is the furthest that the moon's orbit can change in a second.
const moon_speed = 0.6

pub type Status = growing | grown | ruined

// Each shattering also grinds a grain away. `lost` is for a body that crossed a limit.
pub type Happening = merged(speed: F64) | shattered(speed: F64) | scattered | lost

// Something for the page to show or sound. `size` is that of the body that it happened to.
pub data Event { what: Happening, at: Motion, size: Int }

pub type Game {
  pub readonly level: Level,
  // This is the seed that the grains were laid out by.
  pub readonly layout: Int = 0,
  pub readonly dust: Dust,
  pub readonly moon_orbit: F64,
  pub readonly seconds: F64 = 0.0,
  pub readonly fast_collisions: Int = 0,
}
  claim identical(@dust.sticking_speed, @level.sticking_speed) and @seconds >= 0.0
  // Dust is lost only beyond a limit, as that stood at the time, or a grain at a time in
  // collisions.
  claim every loss in @dust.lost { fits_its_cause(loss, inner_limit(@level, loss.seconds)) }
  // No merger is dated in the future, or after a later one. So no body is older than its parents.
  claim every merger in @dust.history.mergers { merger.seconds <= @seconds }
  claim every number, merger in @dust.history.mergers {
    every earlier in 0..number { @dust.history.mergers[earlier].seconds <= merger.seconds }
  }

pub fn Game.new(level: Level, seed: Int) -> Game {
  claim identical(result.level, level) and identical(result.moon_orbit, level.moon_start)
  claim result.layout == seed and result.seconds == 0.0 and result.fast_collisions == 0
  claim result.dust.lost.is_empty() and result.dust.history.mergers.is_empty()

  dust = Dust(level.grains(seed), level.sticking_speed)
  Game { level, layout: seed, dust, moon_orbit: level.moon_start }
}

// Dust that comes nearer the star than this boils away.
pub fn Game.heat(self) -> F64 {
  claim identical(result, inner_limit(@level, @seconds))

  // Where the star isn't growing hotter, the limit is the ring's own for the whole game.
  claim if @level.heat_growth == 0.0 and @level.heat <= outer_limit and @seconds.is_finite() {
    result == @level.heat
  }

  min(@level.heat + @level.heat_growth * @seconds, outer_limit)
}

pub fn Game.status(self) -> Status {
  claim (result == :grown) == any body in @dust.bodies { body.size() >= @level.target }

  // The game is given up just when all the grains that are left wouldn't make a world.
  claim (result == :ruined)
    == (@dust.bodies.sum(body => body.size()) < @level.target and result != :grown)

  if @dust.bodies.any(body => body.size() >= @level.target) { return :grown }
  if @dust.total - @dust.census().lost < @level.target { :ruined } else { :growing }
}

// Takes one step, in which the moon heads for the orbit `aim`, unless the game is over. It isn't
// told of frames, so a game depends on its layout and on each step's aim alone.
pub fn Game.advance(edit self, aim: F64) -> List<Event> {
  claim never panics except [too_many_to_count]
  claim @dust.total == old @dust.total and identical(@level, old @level)

  // What has been recorded is never changed or forgotten, so a lost grain stays lost.
  claim carries_on(old @dust.history.mergers, @dust.history.mergers)
  claim carries_on(old @dust.lost, @dust.lost)

  // Only a collision records a merger, and it bears the time that the clock then shows.
  claim never uses Dust.collide except [Game.step]
  claim never uses History.record except [Dust.collide]
  claim never uses Dust.lose except [lose_strays, Dust.grind]
  claim every at in old @dust.history.mergers.size..@dust.history.mergers.size {
    identical(@dust.history.mergers[at].seconds, @seconds)
  }

  // Dust is lost only beyond a limit or in a collision, and each fast collision costs one grain.
  // A loss bears the clock's time too.
  claim never uses Dust.grind except [Dust.collide]
  claim count_ground(@dust.lost) == count_ground(old @dust.lost) + shatterings()
  claim every at in old @dust.lost.size..@dust.lost.size {
    loss = @dust.lost[at]
    identical(loss.seconds, @seconds) and fits_its_cause(loss, inner_limit(@level, @seconds))
  }

  // No clump breaks without a fast collision or a touch of the moon.
  claim if count_blows(result) == 0 { @dust.seams_opened() == old @dust.seams_opened() }
  claim never uses Dust.crack except [Dust.collide, Dust.scatter]
  claim never uses Dust.scatter except [scatter_from_moon]

  // The collisions that the page is told of agree with their speeds, and with its two counts.
  claim go_by_speed(result, @level.sticking_speed)
  claim @dust.history.mergers.size == old @dust.history.mergers.size + count_mergers(result)
  claim @fast_collisions == old @fast_collisions + count_fast(result)

  // Each collision that shatters is counted once, and nothing else is.
  claim @fast_collisions == old @fast_collisions + shatterings()

  // A game that's over stays as it ended.
  claim if is_over(old @dust, @level) { identical(self, old self) and result.is_empty() }

  // Any other game goes on by a step of the one length, with the moon heading where it was told to.
  claim if not is_over(old @dust, @level) {
    Game.step.calls.size == 1 and identical(@seconds, old @seconds + step_seconds)
  }

  claim every Game.step(_, heading) returned _ { identical(heading, aim) }

  var events = List<Event>()
  if @status() != :growing { return events }
  @step(aim, edit events)
  fast = events.count(event => event.what is :shattered(_))
  @fast_collisions = @fast_collisions.checked_add(fast) else too_many_to_count()
  events
}

fn too_many_to_count() -> never { panic("no game lasts for 2^63 collisions") }

fn Game.step(edit self, aim: F64, edit events: List<Event>) {
  // No step follows the one that ends a game, so a world isn't broken in the frame of its birth.
  proved require not is_over(@dust, @level)
  claim identical(@seconds, old @seconds + step_seconds)
  claim accounts_for(old events, events, old @dust, @dust)
  claim count_fast(events) == count_fast(old events) + shatterings()
  claim count_ground(@dust.lost) == count_ground(old @dust.lost) + shatterings()

  // Whatever merges or is lost bears the time that the clock then shows.
  claim every at in old @dust.history.mergers.size..@dust.history.mergers.size {
    identical(@dust.history.mergers[at].seconds, @seconds)
  }

  claim every at in old @dust.lost.size..@dust.lost.size {
    identical(@dust.lost[at].seconds, @seconds)
  }

  // The moon pulls and touches from where it is, and not from where it's heading.
  claim every Dust.drift(_, _, orbit) returned _ { identical(orbit, @moon_orbit) }
  claim every scatter_from_moon(_, orbit) returned _ { identical(orbit, @moon_orbit) }

  // The dust moves for as long as the clock does, and is swept at the limit that then stands.
  claim every Dust.drift(_, length, _) returned _ { identical(length, step_seconds) }
  claim every lose_strays(_, heat) returned _ { identical(heat, inner_limit(@level, @seconds)) }

  // No step leaves out a part.
  claim Dust.drift called and scatter_from_moon called
  claim lose_strays called and settle_collisions called

  stride = moon_speed * step_seconds
  @moon_orbit += (aim.clamp(nearest_orbit, furthest_orbit) - @moon_orbit).clamp(-stride, stride)
  @seconds += step_seconds
  @dust.drift(step_seconds, @moon_orbit)
  scatter_from_moon(edit @dust, @moon_orbit, edit events)
  lose_strays(edit @dust, @heat(), @seconds, edit events)
  settle_collisions(edit @dust, @seconds, edit events)
}

fn scatter_from_moon(edit dust: Dust, moon_orbit: F64, edit events: List<Event>) {
  // Touching the dust only scatters it.
  claim identical(dust.history, old dust.history) and dust.total == old dust.total
  claim identical(dust.lost, old dust.lost) and dust.bodies.size >= old dust.bodies.size

  // The moon breaks each clump that it touches, and leaves alone what it doesn't touch.
  claim every index, body in old dust.bodies { has_met_moon(body, dust.bodies[index], moon_orbit) }
  claim count_blows(events) == count_blows(old events) + count_touched(old dust.bodies, moon_orbit)
  claim accounts_for(old events, events, old dust, dust)
  claim count_fast(events) == count_fast(old events)

  moon = Motion.circling(moon_orbit, 0.0)
  for index in 0..dust.bodies.size {
    invariant every at in index..old dust.bodies.size {
      identical(dust.bodies[at], (old dust.bodies)[at])
    }

    invariant every at in 0..index {
      has_met_moon((old dust.bodies)[at], dust.bodies[at], moon_orbit)
    }

    invariant count_blows(events)
      == count_blows(old events) + count_touched((old dust.bodies)[..index], moon_orbit)

    body = dust.bodies[index]
    gap = motion.closest_approach(body.motion, moon, body.last_step)
    is_in_reach = gap <= moon_radius + body.radius
    if body.is_wreckage() or not is_in_reach { continue }
    events.push(Event { what: :scattered, at: body.motion, size: body.size() })
    dust.scatter(index, fling(body, moon_orbit))
  }
}

// How far the moon throws a body that it hits. A square hit on a light body throws it furthest.
fn fling(body: Body, moon_orbit: F64) -> F64 {
  across = body.motion.distance - moon_orbit

  // A fast body may be past the moon by the end of the step.
  squareness = max(1.0 - across.abs() / (moon_radius + body.radius), 0.0)
  ((0.12 + 0.3 * squareness) / F64(body.size()).pow(0.25)).copysign(across)
}

fn lose_strays(edit dust: Dust, heat: F64, seconds: F64, edit events: List<Event>) {
  claim identical(dust.history, old dust.history) and dust.total == old dust.total
  claim carries_on(old dust.lost, dust.lost)
  claim accounts_for(old events, events, old dust, dust)
  claim count_fast(events) == count_fast(old events)

  // All that's beyond a limit is lost, and nothing else is.
  claim is_permutation(dust.bodies, those_in_bounds(old dust.bodies, heat))
  claim every at in old dust.lost.size..dust.lost.size {
    loss = dust.lost[at]
    loss.cause != :collision and fits_its_cause(loss, heat) and identical(loss.seconds, seconds)
  }

  claim count_ground(dust.lost) == count_ground(old dust.lost)

  for index in reverse 0..dust.bodies.size {
    invariant accounts_for(old events, events, old dust, dust)
    invariant index <= dust.bodies.size
      and identical(dust.bodies[..index], (old dust.bodies)[..index])
    invariant is_permutation(
      dust.bodies,
      (old dust.bodies)[..index] + those_in_bounds((old dust.bodies)[index..], heat),
    )

    body = dust.bodies[index]
    if heat <= body.motion.distance <= outer_limit { continue }
    events.push(Event { what: :lost, at: body.motion, size: body.size() })
    dust.lose(index, seconds, if body.motion.distance < heat { :heat } else { :dark })
  }
}

fn settle_collisions(edit dust: Dust, seconds: F64, edit events: List<Event>) {
  claim carries_on(old dust.lost, dust.lost) and dust.total == old dust.total
  claim carries_on(old dust.history.mergers, dust.history.mergers)
  claim accounts_for(old events, events, old dust, dust)
  claim every at in old dust.history.mergers.size..dust.history.mergers.size {
    identical(dust.history.mergers[at].seconds, seconds)
  }

  // All that's lost here is one grain for each fast collision.
  claim count_ground(dust.lost) == count_ground(old dust.lost) + shatterings()
  claim every at in old dust.lost.size..dust.lost.size {
    loss = dust.lost[at]
    loss.cause == :collision and loss.lineage.size == 1 and identical(loss.seconds, seconds)
  }

  // Each contact that's found ends in one collision, between the bodies that touched.
  claim last contacts.find(searched) returned touching
    and identical(searched, old dust.bodies)
    and Dust.collide.calls.size == touching.size
  claim every Dust.collide returned outcome { outcome != :missed }
  claim count_fast(events) == count_fast(old events) + shatterings()

  found = contacts.find(dust.bodies)
  for turn, contact in found {
    invariant accounts_for(old events, events, old dust, dust)
    invariant Dust.collide.calls.size == turn
    invariant count_ground(dust.lost) == count_ground(old dust.lost) + shatterings()
    invariant count_fast(events) == count_fast(old events) + shatterings()
    invariant every waiting in found[turn..] {
      waiting.second < dust.bodies.size
        and identical(dust.bodies[waiting.first], (old dust.bodies)[waiting.first])
        and identical(dust.bodies[waiting.second], (old dust.bodies)[waiting.second])
    }

    (a, b) = (dust.bodies[contact.first], dust.bodies[contact.second])
    speed = relative_speed(a.motion, b.motion)
    (at, size) = (a.motion.blended(b.motion, a.share_in(b)), a.size() + b.size())
    match dust.collide(contact.first, contact.second, seconds) {
      :stuck => events.push(Event { what: :merged(speed), at, size })
      :shattered => events.push(Event { what: :shattered(speed), at, size })
      :missed => panic("an earlier collision moved a body that was waiting for its own")
    }
  }
}

// The rest are the terms that the claims use. They're kept apart from the code that they judge.

// Whether a list has only been added to.
spec fn carries_on<T>(earlier: [T], later: [T]) -> Bool {
  earlier.size <= later.size and every at, entry in earlier { identical(later[at], entry) }
}

spec fn is_over(dust: Dust, level: Level) -> Bool {
  (any body in dust.bodies { body.size() >= level.target })
    or dust.bodies.sum(body => body.size()) < level.target
}

spec fn inner_limit(level: Level, seconds: F64) -> F64 {
  min(level.heat + level.heat_growth * seconds, outer_limit)
}

spec fn is_in_bounds(distance: F64, heat: F64) -> Bool { heat <= distance <= outer_limit }

spec fn fits_its_cause(loss: Loss, heat: F64) -> Bool {
  match loss.cause {
    :heat => loss.distance < heat
    :dark => not loss.distance < heat and not is_in_bounds(loss.distance, heat)
    :collision => loss.lineage.size == 1
  }
}

spec fn count_ground(lost: [Loss]) -> Int { lost.count(loss => loss.cause == :collision) }

spec fn those_in_bounds(bodies: [Body], heat: F64) -> [Body] {
  bodies.filter(body => is_in_bounds(body.motion.distance, heat))
}

// A blow is anything that may break a clump.
spec fn count_blows(events: [Event]) -> Int {
  events.count(event => event.what is :shattered(_) | :scattered)
}

spec fn count_fast(events: [Event]) -> Int { events.count(event => event.what is :shattered(_)) }

// How many collisions have ended in a shattering, during the call that's being judged.
spec fn shatterings() -> Int { Dust.collide.calls.count(call => call.result == :shattered) }

spec fn count_mergers(events: [Event]) -> Int { events.count(event => event.what is :merged(_)) }

// Whether each collision that's told of had the outcome that its speed calls for.
spec fn go_by_speed(events: [Event], sticking_speed: F64) -> Bool {
  every event in events {
    match event.what {
      :merged(speed) => speed <= sticking_speed
      :shattered(speed) => not speed <= sticking_speed
      :scattered | :lost => true
    }
  }
}

// Whether the events that were added to a list account for what became of the dust meanwhile.
spec fn accounts_for(earlier: [Event], later: [Event], before: Dust, after: Dust) -> Bool {
  blows = count_blows(later) - count_blows(earlier)
  mergers = count_mergers(later) - count_mergers(earlier)
  blows >= 0
    and (blows > 0 or after.seams_opened() == before.seams_opened())
    and after.history.mergers.size == before.history.mergers.size + mergers
    and identical(after.sticking_speed, before.sticking_speed)
    and (go_by_speed(later, before.sticking_speed)
      or not go_by_speed(earlier, before.sticking_speed))
}

spec fn is_touched_by_moon(body: Body, moon_orbit: F64) -> Bool {
  gap = motion.closest_approach(body.motion, Motion.circling(moon_orbit, 0.0), body.last_step)
  not body.is_wreckage() and gap <= moon_radius + body.radius
}

spec fn count_touched(bodies: [Body], moon_orbit: F64) -> Int {
  bodies.count(body => is_touched_by_moon(body, moon_orbit))
}

spec fn has_met_moon(before: Body, after: Body, moon_orbit: F64) -> Bool {
  if is_touched_by_moon(before, moon_orbit) {
    after.is_wreckage() and (after.size() == 1 or after.size() < before.size())
  } else {
    identical(after, before)
  }
}
