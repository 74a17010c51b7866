// A loose grain or a clump, and what happens to its motion when it's hit.
import ./history { Lineage }
import ./motion { Motion }

pub const grain_radius = 0.0055

// A body's radius is its number of grains to this power, times a grain's radius.
const bulk = 0.36

// The gas calms a loose grain at this rate, and a heavy clump more slowly.
pub const grain_drag = 1.0

// Wreckage takes this many seconds to fly clear, and passes through other bodies until it has.
const clearing_seconds = 0.4

pub type Body {
  pub readonly lineage: Lineage,
  pub readonly motion: Motion,
  // These two follow from its size, and are kept because they're needed at every step.
  pub readonly radius: F64,
  pub readonly drag: F64,
  // This is how much longer it counts as wreckage.
  pub readonly clearing: F64 = 0.0,
  // This is how long it has kept to its present motion. It touches all that it passed meanwhile.
  pub readonly last_step: F64 = 0.0,
}
  // A body that has grown or broken never keeps the reach or the drag of its old size.
  claim identical(@radius, radius_of(@lineage.size)) and identical(@drag, drag_of(@lineage.size))

pub fn Body.new(lineage: Lineage, motion: Motion) -> Body {
  Body { lineage, motion, radius: radius_of(lineage.size), drag: drag_of(lineage.size) }
}

pub fn radius_of(size: Int) -> F64 { grain_radius * F64(size).pow(bulk) }
fn drag_of(size: Int) -> F64 { grain_drag * F64(size).pow(-0.08) }

pub fn Body.size(self) -> Int { @lineage.size }
pub fn Body.is_wreckage(self) -> Bool { @clearing > 0.0 }

pub fn Body.drift(edit self, seconds: F64, moon_orbit: F64) {
  @motion = @motion.after(seconds, moon_orbit, @drag)
  @clearing = max(@clearing - seconds, 0.0)
  @last_step = seconds
}

pub fn Body.touches(self, other: Body) -> Bool {
  // The claims about collisions rest on this, so it has its own.
  spec gap = motion.closest_approach(@motion, other.motion, min(@last_step, other.last_step))
  spec do_edges_meet = gap <= radius_of(@size()) + radius_of(other.size())
  claim result == (do_edges_meet and not (@clearing > 0.0 or other.clearing > 0.0))

  if @is_wreckage() or other.is_wreckage() { return false }
  seconds = min(@last_step, other.last_step)
  motion.closest_approach(@motion, other.motion, seconds) <= @radius + other.radius
}

// The share of two bodies' grains that's in the other one.
pub fn Body.share_in(self, other: Body) -> F64 {
  F64(other.size()) / (F64(@size()) + F64(other.size()))
}

// This body after it has bounced off another. The lighter of the two becomes wreckage.
pub fn Body.bounced_off(self, other: Body) -> Body {
  climb = @motion.climb + 1.5 * (other.motion.climb - @motion.climb) * @share_in(other)
  clearing = if @size() <= other.size() { clearing_seconds } else { 0.0 }
  Body { ..self, motion: Motion { ..@motion, climb }, clearing, last_step: 0.0 }
}

// This body after it has been thrown onto an orbit that's `by` further from the star.
pub fn Body.flung(self, by: F64) -> Body {
  Body {
    ..self,
    motion: Motion { ..@motion, orbit: @motion.orbit + by },
    clearing: clearing_seconds,
  }
}

// The two pieces that a clump breaks into. The smaller leaves with a speed of `throw` away from
// the star, and the larger recoils so that their center of mass goes on as before.
pub fn Body.split(self, larger: Lineage, smaller: Lineage, throw: F64) -> (Body, Body) {
  (core, chip) = (Body(larger, @motion), Body(smaller, @motion))
  apart = (core.radius + chip.radius).copysign(throw)
  share = core.share_in(chip)
  (
    Body { ..core, motion: shifted(@motion, apart, throw, -share), clearing: @clearing },
    Body {
      ..chip,
      motion: shifted(@motion, apart, throw, 1.0 - share),
      clearing: clearing_seconds,
    },
  )
}

fn shifted(from: Motion, apart: F64, throw: F64, share: F64) -> Motion {
  Motion {
    orbit: from.orbit + (apart + 0.1 * throw) * share,
    distance: from.distance + apart * share,
    angle: from.angle,
    climb: from.climb + throw * share,
  }
}
