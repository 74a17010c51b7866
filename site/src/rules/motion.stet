// How one body moves around the star, and what the moon's pull does to it.
//
// This is the usual small-swing picture of a ring, with its numbers tuned for play. A body keeps to
// a circle until it's disturbed, and then swings in and out across that circle until the gas calms
// it. Distances are in units of a typical ring's radius, and times are in seconds.
import math { pi, tau }

// A body that's nearer the star by one unit goes around this many radians a second faster.
const shear = 4.0

// This is how quickly a disturbed body swings across its orbit, in radians a second.
const swing_rate = 9.0

const moon_gravity = 0.07

// The pull fades to nothing at this distance, so that a ring that's left alone stays still.
pub const moon_reach = 0.46

// The pull stops growing within about this distance, or a near miss would be an endless kick.
const softening = 0.065

// Rings are drawn much wider than they are, so a radian along one counts for this many units
// across. It's the same on every orbit, so that a given gap always raises the same ripple.
const foreshortening = 2.5

// A pass trades momentum between the moon and a body, which drives their orbits apart. This is how
// far the body's orbit moves for each unit of speed that the pass gives it.
const herding = 0.09

const meters_a_unit = 100.0

pub data Motion {
  // This is the radius of the circle that the body settles on.
  orbit: F64,
  distance: F64,
  // Angles are measured from the moon, and run from -pi to pi.
  angle: F64,
  // This is its speed away from the star.
  climb: F64 = 0.0,
}

pub fn Motion.circling(orbit: F64, angle: F64) -> Motion {
  Motion { orbit, distance: orbit, angle: wrapped(angle) }
}

pub fn wrapped(angle: F64) -> F64 {
  if -pi <= angle <= pi { angle } else { angle - tau * (angle / tau).round() }
}

// How quickly something at this distance from the star gains on the moon, in radians a second.
pub fn gain_on_moon(distance: F64, moon_orbit: F64) -> F64 { shear * (moon_orbit - distance) }

// The part of the moon's pull that points away from the star.
fn Motion.pull(self, moon_orbit: F64) -> F64 {
  across = moon_orbit - @distance
  along = @angle * foreshortening
  squared = across * across + along * along + softening * softening
  fade = 1.0 - squared / (moon_reach * moon_reach)
  if fade <= 0.0 { return 0.0 }
  moon_gravity * fade * across / (squared * squared.sqrt())
}

// `drag` is the share of its climb that the gas takes from the body each second.
pub fn Motion.after(self, seconds: F64, moon_orbit: F64, drag: F64) -> Motion {
  pull = @pull(moon_orbit)
  spring = swing_rate * swing_rate * (@orbit - @distance)
  climb = @climb + (pull + spring - drag * @climb) * seconds
  distance = @distance + climb * seconds
  Motion {
    orbit: @orbit - herding * pull * seconds,
    distance,
    angle: wrapped(@angle + gain_on_moon(distance, moon_orbit) * seconds),
    climb,
  }
}

// Where the body was `ago` seconds before the end of its latest step, in which it went straight.
pub fn Motion.rewound(self, ago: F64, moon_orbit: F64) -> Motion {
  Motion {
    ..self,
    distance: @distance - @climb * ago,
    angle: wrapped(@angle - gain_on_moon(@distance, moon_orbit) * ago),
  }
}

// The fastest that the body moves across its orbit during its present swing, in meters a second.
pub fn Motion.ripple_speed(self) -> F64 {
  length(@climb, swing_rate * (@distance - @orbit)) * meters_a_unit
}

// How fast each of two neighbors sees the other move, in meters a second.
pub fn relative_speed(a: Motion, b: Motion) -> F64 {
  along = gain_on_moon(a.distance, b.distance) * (a.distance + b.distance) / 2.0
  length(a.climb - b.climb, along) * meters_a_unit
}

// The distance between two neighbors' centers.
pub fn separation(a: Motion, b: Motion) -> F64 {
  along = wrapped(a.angle - b.angle) * (a.distance + b.distance) / 2.0
  length(a.distance - b.distance, along)
}

// The least distance between two neighbors' centers during a step of `seconds` that has just ended.
pub fn closest_approach(a: Motion, b: Motion, seconds: F64) -> F64 {
  middle = (a.distance + b.distance) / 2.0
  (across, along) = (a.distance - b.distance, wrapped(a.angle - b.angle) * middle)
  (climb, gain) = (a.climb - b.climb, gain_on_moon(a.distance, b.distance))
  parting = across * climb + along * gain * middle
  if not parting > 0.0 { return separation(a, b) }

  // They're moving apart, so they were closest this long ago.
  ago = min(parting / (climb * climb + gain * middle * gain * middle), seconds)
  separation(
    Motion { ..a, distance: a.distance - a.climb * ago, angle: a.angle - gain * ago },
    Motion { ..b, distance: b.distance - b.climb * ago },
  )
}

// The motion of two bodies' center of mass, where `share` of that mass is in the other.
pub fn Motion.blended(self, other: Motion, share: F64) -> Motion {
  Motion {
    orbit: @orbit + (other.orbit - @orbit) * share,
    distance: @distance + (other.distance - @distance) * share,
    angle: wrapped(@angle + wrapped(other.angle - @angle) * share),
    climb: @climb + (other.climb - @climb) * share,
  }
}

fn length(x: F64, y: F64) -> F64 { (x * x + y * y).sqrt() }
