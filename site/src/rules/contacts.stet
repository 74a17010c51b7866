// Finds the bodies that touch, without trying every pair.
import math { pi, tau }
import ./body { Body }

const sector_count = 360

// Two places in the list of bodies, where `first` is the earlier.
pub data Contact { first: Int, second: Int }

// No body is in two contacts, so one that touches several meets the others in later steps. The
// contacts nearest the end of the list come first, so that a merger never moves a body that's
// still waiting for its turn.
pub fn find(bodies: [Body]) -> List<Contact> {
  var is_paired = List.filled(bodies.size, false), contacts = List<Contact>()
  for sector in sectors(bodies) {
    for at, second in sector {
      for first in sector[..at] {
        if is_paired[first] or is_paired[second] { continue }
        if not bodies[first].touches(bodies[second]) { continue }
        is_paired[first] = true
        is_paired[second] = true
        contacts.push(Contact { first, second })
      }
    }
  }

  contacts.sort_by(contact => -contact.second)
  contacts
}

// Cuts the ring like a pie, and lists the bodies that reach into each slice.
fn sectors(bodies: [Body]) -> List<List<Int>> {
  var slices = List.filled(sector_count, List<Int>())
  for index, body in bodies {
    // The margin is for a neighbor that's nearer the star, where the same gap is a wider angle.
    half_width = 1.2 * body.radius / body.motion.distance
    (from, to) =
      (sector_at(body.motion.angle - half_width), sector_at(body.motion.angle + half_width))
    for sector in from..=to { slices[sector.floor_mod(sector_count)].push(index) }
  }

  slices
}

fn sector_at(angle: F64) -> Int {
  ((angle + pi) / tau * F64(sector_count)).floor().to_int_clamped(-sector_count, 2 * sector_count)
}
