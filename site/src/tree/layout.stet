// Where each ancestor goes in the picture of a family tree. Time runs from left to right, and each
// grain has a row of its own, next to those that it joined first.
import ../rules/family { Ancestor }

// `x` is the share of the world's age at which the ancestor was born. It covers the rows of its
// grains, from `top` to `bottom`, which are shares of the picture's height.
pub data Spot { x: F64, y: F64 = 0.5, top: F64 = 0.0, bottom: F64 = 1.0 }

// A clump that merged again soon after its birth is drawn near its child, so that the line between
// them is no steeper than this.
const steepest = 2.0

pub fn lay_out(family: [Ancestor]) -> List<Spot> {
  age = max(family[0].born_at(), 0.001)
  var spots = family.map(it => Spot { x: it.born_at() / age })
  for place, ancestor in family {
    birth = ancestor.birth else continue

    // The parent that came from further out goes above the other.
    is_larger_above = birth.merger.larger.birth_orbit > birth.merger.smaller.birth_orbit
    (above, below) = if is_larger_above {
      (birth.larger, birth.smaller)
    } else {
      (birth.smaller, birth.larger)
    }

    (top, bottom) = (spots[place].top, spots[place].bottom)
    share = F64(family[above].lineage.size) / F64(ancestor.lineage.size)
    border = top + (bottom - top) * share
    spots[above] = parent_spot(spots[place], spots[above].x, top, border)
    spots[below] = parent_spot(spots[place], spots[below].x, border, bottom)
  }

  spots
}

fn parent_spot(child: Spot, x: F64, top: F64, bottom: F64) -> Spot {
  middle = (top + bottom) / 2.0
  room = if x == 0.0 { 1.0 } else { steepest * (child.x - x).abs() }
  Spot { x, y: middle.clamp(child.y - room, child.y + room), top, bottom }
}

// Says of each ancestor whether it's the one at `root`, or one of that one's own ancestors.
pub fn branch_of(family: [Ancestor], root: Int) -> List<Bool> {
  var is_inside = List.filled(family.size, false)
  for place, ancestor in family {
    is_inside[place] = place == root or (ancestor.child is some(child) and is_inside[child])
  }

  is_inside
}

// The last merger, and then the greatest mergers of two clumps, as many as have room for a label.
// Each is given by the place of its smaller partner. `room` is the share of the picture that a
// label takes each way.
pub fn landmarks(family: [Ancestor], spots: [Spot], count: Size, room: F64) -> List<Int> {
  var found = List<Int>(), taken = List<Spot>()
  partners = family.filter_map(it => it.birth?.smaller).filter(at => family[at].lineage.size > 1)
  last = family[..1].filter_map(it => it.birth?.smaller)
  for place in last + partners.sorted_by(at => -family[at].lineage.size) {
    if found.size == count { break }
    child = family[place].child else continue
    spot = spots[child]

    // A label is above its dot, and would run into the times along the top.
    if spot.y < 0.65 * room { continue }
    if taken.any(other => (other.x - spot.x).abs() < room and (other.y - spot.y).abs() < room) {
      continue
    }

    found.push(place)
    taken.push(spot)
  }

  found
}
