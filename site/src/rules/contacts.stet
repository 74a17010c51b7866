// Finds the bodies that touch, without trying every pair.
import math { pi, tau }
import ./body { Body }
import ./motion { gain_on_moon }

const sector_count = 360

// Two places in the list of bodies, where `first` is the earlier.
pub data Contact { first: Int, second: Int }

// No body is in two contacts, so one that touches several has to meet the others later. The
// contacts nearest the end of the list come first, so that a collision never moves a body that's
// still waiting for its turn.
pub fn find(bodies: [Body]) -> List<Contact> {
  claim every contact in result { is_real(bodies, contact) }
  claim every index in 0..bodies.size { times_paired(result, index) <= 1 }
  claim every at, later in result {
    every earlier in 0..at { spares(result[earlier], later) }
  }

  var is_paired = List.filled(bodies.size, false), contacts = List<Contact>()
  for sector in sectors(bodies) {
    invariant is_marked(contacts, is_paired)
    invariant every contact in contacts { is_real(bodies, contact) }

    for at, second in sector {
      for first in sector[..at] {
        // A body that covers the star reaches all the way around, and is in a slice twice.
        if first == second or is_paired[first] or is_paired[second] { continue }
        if are_far_apart(bodies[first], bodies[second]) { continue }
        if not bodies[first].touches(bodies[second]) { continue }
        is_paired[first] = true
        is_paired[second] = true
        contacts.push(Contact { first, second })
      }
    }
  }

  contacts.sort_by(contact => -contact.second)
  prove every at, later in contacts {
    every earlier in 0..at { spares(contacts[earlier], later) }
  } by {
    counted_twice(contacts, earlier, at, contacts[earlier].first)
    counted_twice(contacts, earlier, at, contacts[earlier].second)
  }

  contacts
}

// Whether settling one contact leaves the bodies of a later one as they were, and in their places.
pub spec fn spares(earlier: Contact, later: Contact) -> Bool {
  later.second < earlier.second and earlier.first != later.first and earlier.first != later.second
}

// A body that's in two contacts is counted at least twice.
proof fn counted_twice(contacts: [Contact], earlier: Int, later: Int, index: Int) {
  require 0 <= earlier < later < contacts.size
  claim if (contacts[earlier].first == index or contacts[earlier].second == index)
      and (contacts[later].first == index or contacts[later].second == index) {
    times_paired(contacts, index) >= 2
  }
}

spec fn is_real(bodies: [Body], contact: Contact) -> Bool {
  0 <= contact.first < contact.second < bodies.size
    and bodies[contact.first].touches(bodies[contact.second])
}

spec fn times_paired(contacts: [Contact], index: Int) -> Int {
  contacts.count(contact => contact.first == index or contact.second == index)
}

spec fn is_in_order(slice: [Int], limit: Int) -> Bool {
  every at, index in slice {
    0 <= index < limit and every earlier in 0..at { slice[earlier] <= index }
  }
}

spec fn is_marked(contacts: [Contact], is_paired: [Bool]) -> Bool {
  every index, mark in is_paired {
    times_paired(contacts, index) == if mark { 1 } else { 0 }
  }
}

// Most bodies in a slice are many lanes apart, and this passes over them cheaply.
fn are_far_apart(a: Body, b: Body) -> Bool {
  crossed = (a.motion.climb - b.motion.climb).abs() * a.last_step
  (a.motion.distance - b.motion.distance).abs() > a.radius + b.radius + crossed
}

// Cuts the ring like a pie, and lists the bodies that reach into each slice.
fn sectors(bodies: [Body]) -> List<List<Int>> {
  claim every slice in result { is_in_order(slice, bodies.size) }

  var slices = List.filled(sector_count, List<Int>())
  for index, body in bodies {
    // A neighbor that it met early in the step has slipped along the ring since.
    crossed = body.radius + body.motion.climb.abs() * body.last_step
    slip = gain_on_moon(0.0, crossed) * body.last_step

    // The margin is for a neighbor that's nearer the star, where the same gap is a wider angle.
    half_width = 1.2 * body.radius / body.motion.distance + slip
    (from, to) =
      (sector_at(body.motion.angle - half_width), sector_at(body.motion.angle + half_width))
    for sector in from..=to { slices[sector.floor_mod(sector_count)].push(index) }
  }

  slices
}

fn sector_at(angle: F64) -> Int {
  ((angle + pi) / tau * F64(sector_count)).floor().to_int_clamped(-sector_count, 2 * sector_count)
}
