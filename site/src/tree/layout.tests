import ../rules/family { seven_grains }

test "each grain has its own row, with the outermost at the top" {
  family = seven_grains()
  spots = lay_out(family)
  for place, ancestor in family {
    :grain(number) = ancestor.lineage.origin else continue
    expect spots[place].x == 0.0 and spots[place].y.is_near((6.5 - F64(number)) / 7.0, 1e-9)
  }
}

test "a clump is placed at the time of its merger, in the middle of its grains" {
  spots = lay_out(seven_grains())
  expect spots[0] == Spot { x: 1.0, y: 0.5, top: 0.0, bottom: 1.0 }
  expect spots[1].x == 40.0 / 65.0 and spots[1].y.is_near(5.0 / 7.0, 1e-9)
  expect spots[2].x == 30.0 / 65.0 and spots[2].y.is_near(1.5 / 7.0, 1e-9)
}

test "a branch has a clump, the clumps that made it and its grains" {
  family = seven_grains()
  is_inside = branch_of(family, 2)
  expect is_inside.count(it => it) == 5 and is_inside[2] and not is_inside[0] and not is_inside[1]
}

test "only mergers of two clumps are landmarks" {
  family = seven_grains()
  expect landmarks(family, lay_out(family), 5, 0.06) == [2]
}
