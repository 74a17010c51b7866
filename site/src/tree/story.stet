// A family tree in words.
import extra/tree_view { Item }
import ../rules/family { Ancestor }
import ../rules/history { Lineage, Merger }
import ../words

// Lists what a body took in, with the latest first, and under each clump what that had taken in.
// An item's id is its place in the family. Each level holds at most half as many grains as the one
// above, so the list is never deep.
pub fn outline(family: [Ancestor], body: Int = 0) -> List<Item> {
  var items = List<Item>(), trunk = body
  while family[trunk].birth is some(birth) {
    items.push(Item {
      id: "{birth.smaller}",
      label: capitalized(name_of(birth.merger.smaller)),
      detail: words.clock(birth.merger.seconds),
      children: outline(family, body: birth.smaller),
    })

    trunk = birth.larger
  }

  items
}

// The merger in which the ancestor at `place` was taken in.
pub fn merger_at(family: [Ancestor], place: Int) -> Merger? {
  family[try family[place].child].birth?.merger
}

// The place of the ancestor that this merger took in, if it's in the family.
pub fn place_of(family: [Ancestor], merger: Merger) -> Int? {
  family.first_where(ancestor => ancestor.birth?.merger == merger)?.birth?.smaller
}

// No merger's sentence takes more room than this one.
pub const longest =
  "At 00:00, a clump of 000 met a clump of 0,000 at 00.0 m/s, and they became a clump of 0,000."

// Tells of the merger in which the ancestor at `place` was taken in.
pub fn tell(family: [Ancestor], place: Int) -> Text? {
  child = family[try family[place].child]
  merger = (try child.birth).merger
  "At {words.clock(merger.seconds)}, {described(merger.smaller)} met {described(merger.larger)} "
    + "at {merger.speed.to_fixed(1)} m/s, and they became a {name_of(child.lineage)}."
}

pub fn name_of(lineage: Lineage) -> Text {
  match lineage.origin {
    :grain(number) => "grain #{number + 1}"
    :merger(_) => "clump of {lineage.size.with_commas()}"
  }
}

fn described(lineage: Lineage) -> Text {
  if lineage.size == 1 { name_of(lineage) } else { "a {name_of(lineage)}" }
}

pub fn capitalized(name: Str) -> Text { name[..1].upper_ascii() + name[1..] }
