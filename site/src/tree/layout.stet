// Where each ancestor goes in the picture of a family tree. Time runs from left to right, and each
// grain has a row of its own, so that no two lines need cross.
import ../rules/family { Ancestor }

// `x` is the share of the world's age at which the ancestor was born. It covers the rows of its
// grains, from `top` to `bottom`, which are shares of the picture's height.
pub data Spot { x: F64, top: F64, bottom: F64 }

pub fn Spot.y(self) -> F64 { (@top + @bottom) / 2.0 }

pub fn lay_out(family: [Ancestor]) -> List<Spot> {
  age = max(family[0].born_at(), 0.001)
  var spots = family.map(it => Spot { x: it.born_at() / age, top: 0.0, bottom: 1.0 })
  for place, ancestor in family {
    birth = ancestor.birth else continue

    // The parent that came from further out goes above the other.
    is_larger_above = birth.merger.larger.birth_orbit > birth.merger.smaller.birth_orbit
    (above, below) = if is_larger_above {
      (birth.larger, birth.smaller)
    } else {
      (birth.smaller, birth.larger)
    }

    (top, bottom) = (spots[place].top, spots[place].bottom)
    share = F64(family[above].lineage.size) / F64(ancestor.lineage.size)
    border = top + (bottom - top) * share
    spots[above] = Spot { ..spots[above], top, bottom: border }
    spots[below] = Spot { ..spots[below], top: border, bottom }
  }

  spots
}

// Says of each ancestor whether it's the one at `root`, or one of that one's own ancestors.
pub fn branch_of(family: [Ancestor], root: Int) -> List<Bool> {
  var is_inside = List.filled(family.size, false)
  for place, ancestor in family {
    is_inside[place] = place == root or (ancestor.child is some(child) and is_inside[child])
  }

  is_inside
}

// The places of the smaller partners in the greatest mergers, with the greatest first.
pub fn landmarks(family: [Ancestor], count: Size) -> List<Int> {
  partners = family.filter_map(it => it.birth?.smaller).filter(at => family[at].lineage.size > 1)
  ranked = partners.sorted_by(place => -family[place].lineage.size)
  ranked[..min(count, ranked.size)]
}
