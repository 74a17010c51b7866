import ../rules/family { seven_grains }

test "each grain has a seat of its own on the disc" {
  found = dabs(seven_grains())
  expect Set.of(found.map(dab => "{dab.birth_orbit}")).size == 7
  expect Set.of(found.map(dab => "{dab.seat.x}")).size == 7
  expect found.all(dab => dab.seat.x.hypot(dab.seat.y) < 1.0)
}
