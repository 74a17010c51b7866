// The record of mergers, from which every family tree is read.

// A body is either one of the ring's numbered grains, or what a numbered merger made.
pub type Origin = grain(Int) | merger(Int)

// What a body is made of. `birth_orbit` is where its grains began, on average.
pub data Lineage { origin: Origin, size: Int, birth_orbit: F64 }

// `seconds` is the time of the merger, and `speed` is how fast the two bodies met.
pub data Merger { larger: Lineage, smaller: Lineage, seconds: F64, speed: F64 }

pub fn Lineage.grain(number: Int, birth_orbit: F64) -> Lineage {
  Lineage { origin: :grain(number), size: 1, birth_orbit }
}

// Whether a lineage is a grain, or comes from one of the first `count` mergers and has its size.
pub spec fn is_among(mergers: [Merger], count: Int, lineage: Lineage) -> Bool {
  match lineage.origin {
    :grain(_) => lineage.size == 1
    :merger(number) => 0 <= number < count <= mergers.size
      and lineage.size >= 2
      and lineage.size == mergers[number].larger.size + mergers[number].smaller.size
  }
}

// How many times a grain is found by following a family tree down to its leaves.
pub spec fn times_in(mergers: [Merger], origin: Origin, grain: Int) -> Int {
  claim result >= 0
  decreases rank(origin)

  match origin {
    :grain(number) => if number == grain { 1 } else { 0 }
    :merger(number) => {
      merger = mergers.get(number) else return 0
      (larger, smaller) = (merger.larger.origin, merger.smaller.origin)
      if rank(larger) > number or rank(smaller) > number { return 0 }
      times_in(mergers, larger, grain) + times_in(mergers, smaller, grain)
    }
  }
}

// How many mergers there had to be for this origin to exist.
pub spec fn rank(origin: Origin) -> Int {
  if origin is :merger(number) { max(number + 1, 0) } else { 0 }
}

// Later mergers don't change what's in an earlier family tree.
pub proof fn the_past_stays(earlier: [Merger], latest: Merger, origin: Origin, grain: Int) {
  require rank(origin) <= earlier.size
  claim times_in(earlier + [latest], origin, grain) == times_in(earlier, origin, grain)
  decreases rank(origin)

  if origin is :merger(number) and earlier.get(number) is some(merger) {
    if rank(merger.larger.origin) <= number and rank(merger.smaller.origin) <= number {
      the_past_stays(earlier, latest, merger.larger.origin, grain)
      the_past_stays(earlier, latest, merger.smaller.origin, grain)
    }
  }
}

// Entries can be added, but never changed or removed.
pub type History { pub readonly mergers: List<Merger> = [] }
  // Each merger joined two bodies that existed before it.
  claim every number, merger in @mergers {
    is_among(@mergers, number, merger.larger)
      and is_among(@mergers, number, merger.smaller)
      and merger.larger.size >= merger.smaller.size
  }

pub fn History.new() -> History { History {} }

pub spec fn History.knows(self, lineage: Lineage) -> Bool {
  is_among(@mergers, @mergers.size, lineage)
}

// Records a merger, and returns the lineage of the body that it made.
pub fn History.record(edit self, merger: Merger) -> Lineage {
  proved require @knows(merger.larger) and @knows(merger.smaller)
  proved require merger.larger.size >= merger.smaller.size
  claim identical(@mergers, old @mergers + [merger])
  claim result.origin == :merger(old @mergers.size) and @knows(result)

  @mergers.push(merger)
  (larger, smaller) = (merger.larger, merger.smaller)
  size = larger.size + smaller.size
  birth_orbit =
    (larger.birth_orbit * F64(larger.size) + smaller.birth_orbit * F64(smaller.size)) / F64(size)
  Lineage { origin: :merger(@mergers.size - 1), size, birth_orbit }
}

// The merger that made a body, or none if it's a single grain.
pub fn History.merger_of(self, lineage: Lineage) -> Merger? {
  if lineage.origin is :merger(number) { @mergers[number] } else { none }
}

test "a merger makes a body of both its parents' grains" {
  var history = History()
  (a, b, c) = (Lineage.grain(0, 1.0), Lineage.grain(1, 1.0), Lineage.grain(2, 2.5))
  pair = history.record(Merger { larger: a, smaller: b, seconds: 1.0, speed: 5.0 })
  trio = history.record(Merger { larger: pair, smaller: c, seconds: 2.0, speed: 7.0 })
  expect trio == Lineage { origin: :merger(1), size: 3, birth_orbit: 1.5 }
  expect history.merger_of(trio) == Merger { larger: pair, smaller: c, seconds: 2.0, speed: 7.0 }
  expect history.merger_of(c) is none
}
