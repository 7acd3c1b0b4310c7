import ../life/reef { full_radius }
import ./daylight { Daylight }

test "each fish of the watched party has a fine trail in its own color, and no other fish has" {
  world = World.opening()
  watched = world.liveliest_party()
  water = Water { time: 0, pixel: 0.02, remoteness: 0, light: Daylight.at(0) }
  everything = Camera2d { top_left: full_radius * -2, size: full_radius * 4 }
  stretches = in_view(world, watched, everything, water)
  expect world.parties[watched].variety() == 4

  for party in world.parties {
    for fish in party.companions {
      newest = stretches.first_where(stretch => stretch.to == fish.body.at)
      expect (newest is not none) == (party.octopus.id == watched)
      stretch = newest else continue
      expect stretch.color == livery(fish.species) and stretch.radius < 0.02 and stretch.alpha > 0.3
    }
  }
}
