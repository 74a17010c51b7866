import ./dust { Dust }
import ./game { Game }
import ./levels { levels }
import ./motion { Motion }

// A world of 7 grains, numbered 0 to 6. The pair 0+1 formed at 10 s, took in grain 2 at 20 s, and
// grain 3 at 40 s. The pair 4+5 formed at 15 s, and took in grain 6 at 30 s. They met at 65 s.
pub fn seven_grains() -> List<Ancestor> {
  var history = History()
  grain = List.filled_by(7, number => Lineage.grain(number, 0.8 + 0.05 * F64(number)))
  a = history.record(Merger { larger: grain[0], smaller: grain[1], seconds: 10.0, speed: 1.0 })
  b = history.record(Merger { larger: grain[4], smaller: grain[5], seconds: 15.0, speed: 2.0 })
  c = history.record(Merger { larger: a, smaller: grain[2], seconds: 20.0, speed: 3.0 })
  d = history.record(Merger { larger: b, smaller: grain[6], seconds: 30.0, speed: 4.0 })
  e = history.record(Merger { larger: c, smaller: grain[3], seconds: 40.0, speed: 5.0 })
  world = history.record(Merger { larger: e, smaller: d, seconds: 65.0, speed: 12.4 })
  family_of(history, world)
}

test "a family lists each body after the one that it merged into" {
  family = seven_grains()
  expect family.map(it => it.lineage.size) == [7, 4, 3, 3, 1, 2, 1, 2, 1, 1, 1, 1, 1]
  expect family.map(it => it.born_at())[..4] == [65.0, 40.0, 30.0, 20.0]
}

test "a merger that was broken again leaves the family, and the ones before it stay" {
  still = Motion.circling(1.0, 0.0)
  var dust = Dust([still, Motion { ..still, climb: 0.4 }, still, still], 35.0)
  _ = dust.collide(0, 3, 1.0)
  _ = dust.collide(0, 2, 2.0)
  expect dust.collide(0, 1, 3.0) == :shattered
  family = family_of(dust.history, dust.bodies[0].lineage)
  expect family.map(it => it.lineage.origin) == [:merger(0), :grain(0), :grain(3)]
}

fn grains_in(dust: Dust, lineage: Lineage) -> List<Int> {
  family_of(dust.history, lineage).filter_map(ancestor => {
    if ancestor.lineage.origin is :grain(number) { number } else { none }
  })
}

test "after a rough game, the families hold each grain once, and only mergers that were seen" {
  set_time_limit(120s)
  var game = Game(levels[0], each(1, 2)), seen = Set<(Int, Text)>()
  while game.seconds < 40.0 {
    for event in game.advance(1.0 + 0.25 * (game.seconds / 2.0).cos()) {
      if event.what is :merged(speed) { seen.add((event.size, "{game.seconds} {speed}")) }
    }
  }

  dust = game.dust
  expect game.fast_collisions > 100 and not dust.lost.is_empty()
  everything = dust.bodies.map(body => body.lineage) + dust.lost.map(loss => loss.lineage)
  expect everything.flat_map(it => grains_in(dust, it)).sorted() == List.filled_by(1400, n => n)
  for ancestor in everything.flat_map(it => family_of(dust.history, it)) {
    merger = ancestor.birth?.merger else continue
    expect seen.has((ancestor.lineage.size, "{merger.seconds} {merger.speed}"))
  }
}
