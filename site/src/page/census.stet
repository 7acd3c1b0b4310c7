// The figures for the whole reef, which leave out the fish in the bucket.
import ../life/world { World }

pub data Census {
  parties: Int,
  fish: Int,
  punches: Int,
  hidden: Int,
  eaten: Int,
  escaped: Int,
  fleeing: Int,
}

pub fn Census.of(world: World) -> Census {
  ledger = world.habitat.ledger
  Census {
    parties: world.parties.size,
    fish: world.fish_count - world.bucket.size,
    punches: world.parties.sum(party => party.punches),
    hidden: ledger.hidden.sum(),
    eaten: ledger.eaten,
    escaped: ledger.escaped,
    fleeing: ledger.fleeing.size,
  }
}
