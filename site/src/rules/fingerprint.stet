// A number that sums up a game, to tell whether it still plays out as it did.
//
// Fingerprints are saved. So changing what goes into one stops every kept game from opening.
import fnv
import ./game { Game }
import ./history { Lineage }
import ./medals { Medal, earns }

pub fn fingerprint(game: Game) -> u32 {
  var bytes = List<u8>()
  (level, dust) = (game.level, game.dust)
  put(edit bytes, [F64(level.target), level.sticking_speed, level.moon_start])
  put(edit bytes, [level.heat, level.heat_growth])
  put(edit bytes, [game.seconds, game.moon_orbit, F64(game.fast_collisions)])
  for medal in Medal.all {
    bytes.push(if earns(game, medal) { 1 } else { 0 })
  }

  for body in dust.bodies {
    motion = body.motion
    put(edit bytes, [tag(body.lineage), motion.orbit, motion.distance, motion.angle, motion.climb])
  }

  for merger in dust.history.mergers {
    put(edit bytes, [tag(merger.larger), tag(merger.smaller), merger.seconds, merger.speed])
  }

  for loss in dust.lost {
    put(edit bytes, [tag(loss.lineage), loss.seconds, F64(Int(loss.cause))])
  }

  fnv.hash_32(bytes)
}

fn tag(lineage: Lineage) -> F64 {
  match lineage.origin {
    :grain(number) => F64(number)
    :merger(number) => -1.0 - F64(number)
  }
}

fn put(edit bytes: List<u8>, numbers: [F64]) {
  for number in numbers { bytes.put_le64(number.bits()) }
}
