// What a finished world can earn.
import json { Json }
import ./game { Game }

pub const most_fast_collisions = 25

pub table Medal | title: Str {
  swift         | "Swift"
  gentle        | "Gentle"
  thrifty       | "Thrifty"
}

pub Medal is Json

pub fn earns(game: Game, medal: Medal) -> Bool {
  claim if result {
    any body in game.dust.bodies { body.size() >= game.level.target }
  }

  claim if result and medal == :thrifty {
    game.dust.bodies.sum(body => body.size()) == game.dust.total
  }

  // Nor is a medal withheld from a world that deserves it.
  claim if any body in game.dust.bodies { body.size() >= game.level.target } {
    result == match medal {
      :swift => game.seconds < F64(game.level.par_seconds) + 1.0
      :gentle => game.fast_collisions <= 25
      :thrifty => game.dust.bodies.sum(body => body.size()) == game.dust.total
    }
  }

  game.status() == :grown and match medal {
    // The clock shows whole seconds, and a time that reads the same as par has made it.
    :swift => game.seconds < F64(game.level.par_seconds) + 1.0
    :gentle => game.fast_collisions <= most_fast_collisions
    :thrifty => game.dust.census().lost == 0
  }
}

pub fn earned(game: Game) -> List<Medal> { Medal.all.filter(medal => earns(game, medal)) }
