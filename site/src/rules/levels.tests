import ./body { grain_radius }
import ./game { outer_limit }

test "every layout has the grains that the menu promises, all within the limits" (seed: u32) {
  for level in levels {
    grains = level.grains(seed)
    expect grains.size == level.grain_count() and 1 < level.target < grains.size
    expect grains.all(grain => level.heat < grain.distance < outer_limit)
  }
}

test "in every layout, the lanes are apart and so are the grains in each" (seed: u32) {
  for level in levels {
    lanes = level.grains(seed).chunks(grains_a_lane).list()
    for number, lane in lanes {
      if number > 0 {
        expect lane[0].orbit - lanes[number - 1][0].orbit > 2.0 * grain_radius
      }

      for place, grain in lane {
        expect grain.orbit == lane[0].orbit and grain.ripple_speed() == 0.0
        expect motion.separation(grain, lane[(place + 1) % lane.size]) > 2.0 * grain_radius
      }
    }
  }
}
