// A body's family tree, read from the history of mergers.
import ./history { History, Lineage, Merger }

// The merger that made an ancestor, and the places of its two parents in the family.
pub data Birth { merger: Merger, larger: Int, smaller: Int }

// `child` is the place of the body that this one merged into. A grain has no `birth`.
pub data Ancestor { lineage: Lineage, child: Int?, birth: Birth? = none }

// Lists a body and all of its ancestors. The body is first, and parents come after their child.
pub fn family_of(history: History, body: Lineage) -> List<Ancestor> {
  claim result.size >= 1 and identical(result[0].lineage, body)

  // Each merger in the tree is one from the history, and no clump's merger is left out.
  claim every place in 0..result.size { is_as_recorded(history, result, place) }

  // There's nobody in the tree who isn't an ancestor.
  claim every place in 1..result.size { is_a_parent(result, place) }

  var family: List<Ancestor> = [Ancestor { lineage: body, child: none }], next = 0
  while next < family.size {
    // Those before `next` have had their parents added, and the rest are still waiting.
    invariant every place in 0..next { is_as_recorded(history, family, place) }
    invariant every place in next..family.size { family[place].birth is none }

    if history.merger_of(family[next].lineage) is some(merger) {
      family[next].birth = Birth { merger, larger: family.size, smaller: family.size + 1 }
      family.push(Ancestor { lineage: merger.larger, child: next })
      family.push(Ancestor { lineage: merger.smaller, child: next })
    }

    next += 1
  }

  family
}

spec fn is_as_recorded(history: History, family: [Ancestor], place: Int) -> Bool {
  ancestor = family.get(place) else return false
  :merger(number) = ancestor.lineage.origin else return ancestor.birth is none
  birth = ancestor.birth else return false
  0 <= number < history.mergers.size
    and identical(birth.merger, history.mergers[number])
    and place < birth.larger < birth.smaller < family.size
    and identical(family[birth.larger].lineage, birth.merger.larger)
    and identical(family[birth.smaller].lineage, birth.merger.smaller)
}

spec fn is_a_parent(family: [Ancestor], place: Int) -> Bool {
  child = family.get(place)?.child else return false
  birth = family.get(child)?.birth else return false
  child < place and (birth.larger == place or birth.smaller == place)
}

// When the ancestor came to be. Grains were there from the start.
pub fn Ancestor.born_at(self) -> F64 { @birth?.merger.seconds else 0.0 }
