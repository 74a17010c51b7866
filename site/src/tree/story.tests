import ../rules/family { seven_grains }

fn lines(items: [Item]) -> List<Text> { items.map(item => "{item.label} at {item.detail}") }

test "the outline has a row for each merger, under the body that grew by it" {
  items = outline(seven_grains())
  expect lines(items)
    == ["Clump of 3 at 1:05", "Grain #4 at 0:40", "Grain #3 at 0:20", "Grain #2 at 0:10"]
  expect lines(items[0].children) == ["Grain #7 at 0:30", "Grain #6 at 0:15"]
  expect items[1].children.is_empty()
}

test "a merger is told with its time, its speed and its sizes" {
  family = seven_grains()
  expect tell(family, 2)
    == "At 1:05, a clump of 3 met a clump of 4 at 12.4 m/s, and they became a clump of 7."
  expect tell(family, 4)
    == "At 0:40, grain #4 met a clump of 3 at 5.0 m/s, and they became a clump of 4."
  expect tell(family, 0) is none
}
