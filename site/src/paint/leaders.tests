import ../rules/history { Lineage }
import ../rules/motion { Motion }

fn marked(sizes: [Int]) -> List<Int> {
  bodies = sizes.map(size => {
    Body(Lineage { origin: :merger(0), size, birth_orbit: 1.0 }, Motion.circling(1.0, 0.0))
  })

  leaders_of(bodies).map(body => body.size())
}

test "the four largest clumps are marked, with the largest first, but not small ones" {
  expect marked([30, 200, 25, 90, 40]) == [200, 90, 40, 30]
  expect marked([24, 25]) == [25] and marked([]).is_empty()
}
