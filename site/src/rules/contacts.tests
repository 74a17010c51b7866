import random
import ./history { Lineage }
import ./motion { Motion }

fn body_at(distance: F64, angle: F64, size: Int = 1) -> Body {
  Body(Lineage { origin: :grain(0), size, birth_orbit: 1.0 }, Motion.circling(distance, angle))
}

test "bodies touch across the place where angles wrap around" {
  bodies = [body_at(1.0, pi - 0.002), body_at(1.0, 0.0), body_at(1.0, 0.002 - pi)]
  expect find(bodies) == [Contact { first: 0, second: 2 }]
}

test "a large clump touches a grain that's several slices away" {
  expect find([body_at(0.5, 0.0, size: 1000), body_at(0.5, 0.13)]).size == 1
}

test "a body that covers the star doesn't touch itself" {
  expect find([body_at(each(0.0, 0.001), 0.0)]).is_empty()
}

test "two bodies are found just when their edges meet, all around the ring" {
  // A body's radius is 0.0055 times its size to the power of 0.36.
  (size, other, reach) =
    each((1, 1, 0.011), (1000, 1, 0.0716), (1, 1000, 0.0716), (800, 800, 0.122))
  (distance, slant) = (each(0.5, 1.0, 1.35), each(0.0, 0.5, 1.0, 1.5))
  outer = distance + reach * slant.sin()
  for step in 0..100 {
    angle = F64(step) / 100.0 * tau
    for (share, count) in [(0.99, 1), (1.01, 0)] {
      across = share * reach * slant.sin()
      along = share * reach * slant.cos() / ((distance + outer) / 2.0)
      pair = [
        body_at(distance, angle, size: size),
        body_at(distance + across, angle + along, size: other),
      ]
      expect find(pair).size == count
    }
  }
}

test "it agrees with trying every pair" (seed: u16) {
  var rng = random.new(seed)
  bodies = List.filled_by(120, _ => {
    size = if rng.chance(0.1) { rng.between(2, 1500) } else { 1 }
    body_at(0.42 + 0.2 * rng.float(), 2.5 + rng.float(), size: size)
  })

  contacts = find(bodies)
  paired = contacts.flat_map(contact => [contact.first, contact.second])

  expect Set.of(paired).size == paired.size
  expect contacts.all(it => it.first < it.second and bodies[it.first].touches(bodies[it.second]))
  expect contacts.map(it => it.second) == contacts.map(it => it.second).sorted().reversed()

  // Two bodies that touch are never both left out.
  left_out = List.filled_by(bodies.size, index => index).filter(index => not paired.has(index))
  for at, second in left_out {
    for first in left_out[..at] { expect not bodies[first].touches(bodies[second]) }
  }
}

test "two bodies that met early in a step are found, though they've slipped apart along the ring" {
  for place in 0..1000 {
    angle = F64(place) / 1000.0 * tau
    var still = body_at(1.0, angle)
    var fast = Body(still.lineage, Motion { ..Motion.circling(1.0, angle - 0.01), climb: 4.0 })
    still.drift(0.02, 2.0)
    fast.drift(0.02, 2.0)
    expect motion.wrapped(still.motion.angle - fast.motion.angle) > 0.016
    expect find([still, fast]).size == 1
  }
}
