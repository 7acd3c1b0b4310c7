import shading { Vec2 }
import ./reef { Reef, full_radius, small_radius }

// A shrimp that has just left crevice 0, and the direction of its refuge.
fn just_flushed() -> (Habitat, Runaway, Vec2) {
  var habitat = Habitat(Reef(small_radius), 1)
  habitat.ledger.settle(0)
  runaway = flush_all(edit habitat, 0)[0]
  ahead = (habitat.reef.crevices[runaway.refuge] - runaway.body.at).normalize_or_zero()
  (habitat, runaway, ahead)
}

test "a shrimp turns from a blocker only if it's near and in the way, and only once" {
  var (habitat, runaway, ahead) = just_flushed()
  (at, first) = (runaway.body.at, runaway.refuge)
  expect not runaway.shy_from(at + ahead * 1.1, habitat)
  expect not runaway.shy_from(at - ahead * 0.5, habitat)
  expect runaway.shy_from(at + ahead * 0.8, habitat) and runaway.refuge != first

  ahead = (habitat.reef.crevices[runaway.refuge] - at).normalize_or_zero()
  expect not runaway.shy_from(at + ahead * 0.8, habitat)
}

test "a shrimp hides only once it has reached its refuge, and can be flushed from there" {
  var (habitat, runaway, ahead) = just_flushed()
  (refuge, before) = (habitat.reef.crevices[runaway.refuge], habitat.ledger.hidden[runaway.refuge])
  runaway.body.at = refuge - ahead * 0.3
  expect not runaway.try_to_hide(edit habitat)

  runaway.body.at = refuge - ahead * 0.1
  expect runaway.try_to_hide(edit habitat)
  expect flush_all(edit habitat, runaway.refuge).size == before + 1
}

// Dashes until it's as near to its refuge as it has to be to hide, or for half a minute.
fn run_to_refuge(edit runaway: Runaway, habitat: Habitat, step: F32) {
  refuge = habitat.reef.crevices[runaway.refuge]
  while runaway.body.distance_to(refuge) > 0.2 and runaway.age < 30 { runaway.dash(habitat, step) }
}

// A shrimp is turned back only once, so its longest flight is when that happens at the last moment.
test "from any crevice of the whole reef, a shrimp that isn't eaten is safe within fifteen seconds" {
  set_time_limit(2m)
  step = each(F32(1.0 / 60.0), F32(0.05))
  var habitat = Habitat(Reef(full_radius), 1), longest: F32 = 0
  for origin, exits in copy habitat.reef.exits {
    for first in exits {
      habitat.ledger.settle(origin)
      var runaway = Runaway { ..flush_all(edit habitat, origin)[0], refuge: first }
      run_to_refuge(edit runaway, habitat, step)
      for second in exits {
        var turned = Runaway { ..runaway, refuge: second }
        run_to_refuge(edit turned, habitat, step)
        longest = max(longest, turned.age)
      }

      expect runaway.try_to_hide(edit habitat)
    }
  }

  expect 10 < longest < 15
}
