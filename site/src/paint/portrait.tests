import ../rules/family { seven_grains }

test "each grain has a seat of its own on the disc" {
  found = dabs(seven_grains())
  expect Set.of(found.map(dab => "{dab.birth_orbit}")).size == 7
  expect Set.of(found.map(dab => "{dab.seat.x}")).size == 7
  expect found.all(dab => dab.seat.x.hypot(dab.seat.y) < 1.0)
}

test "a miniature has each of the portrait's dabs, to within a byte's rounding" {
  (exact, small) = (dabs(seven_grains()), dabs_in(miniature(seven_grains())))
  expect small.size == 7
  for at, dab in small {
    expect dab.seat.x.is_near(exact[at].seat.x, 0.004)
      and dab.seat.y.is_near(exact[at].seat.y, 0.004)
    expect dab.birth_orbit.is_near(exact[at].birth_orbit, 0.004)
    expect dab.shade.is_near(exact[at].shade, 0.004)
  }
}
