// Grains that all overlap, and differ only in how fast they climb, in meters a second.
fn heap_of(speeds: [Int]) -> Dust {
  Dust(speeds.map(speed => Motion { ..Motion.circling(1.0, 0.0), climb: F64(speed) / 100.0 }), 25.0)
}

fn sizes(dust: Dust) -> List<Int> { dust.bodies.map(body => body.size()) }

test "grains stick at the sticking speed, and not above it" {
  var gentle = heap_of([0, 25]), fast = heap_of([0, 26])
  expect gentle.collide(0, 1, 3.0) == :stuck and sizes(gentle) == [2] and gentle.lost.is_empty()
  expect fast.collide(0, 1, 3.0) == :shattered and sizes(fast) == [1]
  expect fast.history.mergers.is_empty()
}

test "it's the difference in speed that counts" {
  var together = heap_of([200, 210]), head_on = heap_of([-15, 15])
  expect together.collide(0, 1, 0.0) == :stuck
  expect head_on.collide(0, 1, 0.0) == :shattered
}

test "grains that don't touch don't collide" {
  var near = Dust([Motion.circling(1.0, 0.0), Motion.circling(1.0, 0.0109)], 25.0)
  var apart = Dust([Motion.circling(1.0, 0.0), Motion.circling(1.0, 0.0111)], 25.0)
  expect near.collide(0, 1, 0.0) == :stuck and apart.collide(0, 1, 0.0) == :missed
}

test "a clump moves as its grains did on average" {
  var dust = heap_of([0, 0, 24])
  _ = dust.collide(0, 1, 0.0)
  _ = dust.collide(0, 1, 0.0)
  expect dust.bodies[0].motion.climb.is_near(0.08, 1e-9)
}

test "a merger is recorded with its time, its speed and the larger body first" {
  var dust = heap_of([12, 0, 0])
  _ = dust.collide(1, 2, 1.0)
  _ = dust.collide(0, 1, 2.5)
  merger = dust.history.mergers[1]
  expect merger.larger.origin == :merger(0) and merger.smaller.origin == :grain(0)
  expect merger.seconds == 2.5 and merger.speed == 12.0
}

test "a fast grain breaks a clump into the two bodies that made it" {
  var dust = heap_of([0, 30, 0, 0, 0, 0])
  _ = dust.collide(0, 5, 0.0)
  _ = dust.collide(0, 4, 0.0)
  _ = dust.collide(2, 3, 0.0)
  _ = dust.collide(0, 2, 0.0)
  expect sizes(dust) == [5, 1]

  expect dust.collide(0, 1, 1.0) == :shattered
  expect dust.bodies.map(body => body.lineage.origin) == [:merger(1), :merger(2)]
  expect dust.census() == Census { loose: 0, clumped: 5, lost: 1 }

  // The pieces part, and their center of mass stays on the clump's orbit.
  (core, chip) = (dust.bodies[0], dust.bodies[1])
  expect chip.motion.climb > core.motion.climb and chip.is_wreckage()
  expect (3.0 * core.motion.orbit + 2.0 * chip.motion.orbit).is_near(5.0, 1e-9)
}

test "a harder blow opens more seams" {
  var dust = heap_of([0, 37, 0, 0, 0, 0])
  for second in reverse 2..6 { _ = dust.collide(0, second, 0.0) }
  _ = dust.collide(0, 1, 1.0)
  expect sizes(dust) == [2, 1, 1, 1]
}

test "a fast collision grinds away one grain of the lighter body, wherever that is in the list" {
  (speeds, grain) = each(([0, 30, 0], 1), ([30, 0, 0], 0))
  var dust = heap_of(speeds)
  _ = dust.collide(1 - grain, 2, 0.0)
  expect dust.collide(0, 1, 4.5) == :shattered and sizes(dust) == [1, 1]
  expect dust.lost
    == [Loss { lineage: Lineage.grain(grain, 1.0), seconds: 4.5, distance: 1.0, cause: :collision }]
}

test "a clump is ground by just one grain, though its latest merger was with another clump" {
  // Grains 1 to 4 are two pairs that met, and the other five are a slower clump.
  var dust = heap_of([0, 26, 26, 26, 26, 0, 0, 0, 0])
  for second in reverse 5..9 { _ = dust.collide(0, second, 0.0) }
  _ = dust.collide(3, 4, 0.0)
  _ = dust.collide(1, 2, 0.0)
  _ = dust.collide(1, 2, 0.0)
  expect sizes(dust) == [5, 4] and dust.collide(0, 1, 1.0) == :shattered
  expect dust.lost.map(loss => loss.lineage.origin) == [:grain(4)]
  expect sizes(dust).sum() == 8
}

test "wreckage passes through other bodies until it has flown clear" {
  var dust = heap_of([0, 0])
  dust.scatter(0, 0.0)
  expect dust.collide(0, 1, 0.0) == :missed
  for _ in 0..5 { dust.drift(0.1, 2.0) }
  expect dust.collide(0, 1, 0.5) == :stuck
}

test "a lost clump counts for all of its grains" {
  var dust = heap_of([0, 0, 0])
  _ = dust.collide(0, 1, 0.0)
  dust.lose(0, 0.0, :heat)
  expect dust.census() == Census { loose: 1, clumped: 0, lost: 2 }
  dust.lose(0, 0.0, :heat)
  expect dust.census() == Census { loose: 0, clumped: 0, lost: 3 } and dust.largest() is none
}

test "a loss is recorded with its time, its distance from the star and its cause" {
  var dust = Dust([Motion { orbit: 0.6, distance: 0.45, angle: 0.0 }], 25.0)
  dust.lose(0, 7.5, :heat)
  expect dust.lost
    == [Loss { lineage: Lineage.grain(0, 0.6), seconds: 7.5, distance: 0.45, cause: :heat }]
}

test "the toll counts each lost grain for its own cause" {
  var dust = heap_of([0, 30, 0, 0, 0, 0, 0])
  _ = dust.collide(5, 6, 0.0)
  _ = dust.collide(4, 5, 0.0)
  dust.lose(4, 0.0, :dark)
  _ = dust.collide(2, 3, 0.0)
  dust.lose(2, 0.0, :heat)
  _ = dust.collide(0, 1, 0.0)
  expect dust.toll() == Toll { heat: 2, dark: 3, collision: 1 } and dust.toll().greatest() == :dark
}

test "a tie for the greatest cause goes to collisions, and then to the heat" {
  expect Toll { heat: 4, dark: 4, collision: 4 }.greatest() == :collision
  expect Toll { heat: 4, dark: 4, collision: 3 }.greatest() == :heat
}

test "the largest body ever still counts once it's been broken or lost" {
  var dust = heap_of([0, 0, 0, 0, 0])
  expect dust.largest_ever() == 1
  for second in reverse 3..5 { _ = dust.collide(2, second, 0.0) }
  _ = dust.collide(0, 1, 0.0)
  expect sizes(dust) == [2, 3]
  if each(true, false) { dust.scatter(1, 0.0) } else { dust.lose(1, 0.0, :heat) }
  expect sizes(dust).max() == 2 and dust.largest_ever() == 3
}
