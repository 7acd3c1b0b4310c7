import ./reef { Reef, full_radius }

// Dashes until it's as near to its refuge as it has to be to hide, or for half a minute.
fn run_to_refuge(edit runaway: Runaway, habitat: Habitat, step: F32) {
  refuge = habitat.reef.crevices[runaway.refuge]
  while runaway.body.distance_to(refuge) > 0.2 and runaway.age < 30 { runaway.dash(habitat, step) }
}

// A shrimp is turned back only once, so its longest flight is when that happens at the last moment.
test "from any crevice of the whole reef, a shrimp that isn't eaten is safe within fifteen seconds" {
  set_time_limit(2m)
  step = each(F32(1.0 / 60.0), F32(0.05))
  var habitat = Habitat(Reef(full_radius), 1), longest: F32 = 0
  for origin, exits in copy habitat.reef.exits {
    for first in exits {
      habitat.ledger.settle(origin)
      var runaway = Runaway { ..flush_all(edit habitat, origin)[0], refuge: first }
      run_to_refuge(edit runaway, habitat, step)
      for second in exits {
        var turned = Runaway { ..runaway, refuge: second }
        run_to_refuge(edit turned, habitat, step)
        longest = max(longest, turned.age)
      }

      expect runaway.try_to_hide(edit habitat)
    }
  }

  expect 10 < longest < 15
}
