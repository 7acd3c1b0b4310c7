// Who gets a shrimp that's out in the open. The ledger has the last word, so only one hunter can.
import shading { Vec2 }
import ../rules/ledger { Hunter }
import ../rules/memory { FishId }
import ./fish { Fish, full_patience }
import ./habitat { Habitat }
import ./octopus { Octopus }
import ./shrimp { Runaway, stops_only }
import ./tally { has_kept_up, has_noted_meals, has_told_all }

const arms_reach: F32 = 1.05
const arms_grip: F32 = 0.5
const jaws_reach: F32 = 0.36

// Each hunter that's in reach has a try. It returns whether one of them ate the shrimp.
pub fn try_to_eat(
  runaway: Runaway,
  edit host: Octopus,
  edit companions: [Fish],
  edit habitat: Habitat,
) -> Bool {
  claim has_kept_up(old host, host, old habitat.news, habitat.news)
  claim has_noted_meals(old host, host, old habitat.ledger, habitat.ledger)
  claim has_told_all(old habitat, habitat, 0)
  claim stops_only(if result { runaway.id } else { none }, old habitat.ledger, habitat.ledger)
  claim every id: FishId {
    companions.count(fish => fish.id == id) == (old companions).count(fish => fish.id == id)
  }

  claim companions.size == old companions.size and every index, fish in old companions {
    companions[index].id == fish.id and companions[index].errand == fish.errand
  }

  if not runaway.is_exposed() { return false }
  if host.busy_arms <= 0 and runaway.body.distance_to(host.body.at) < arms_reach {
    host.busy_arms = 0.4
    if habitat.dice.chance(arms_grip) {
      swallow(runaway, :octopus(host.id), host.body.at, host, edit habitat)
      return true
    }
  }

  for edit fish in companions {
    if fish.busy_jaws > 0 or runaway.body.distance_to(fish.mouth()) > jaws_reach { continue }
    fish.busy_jaws = 0.6
    if habitat.dice.chance(fish.species.grip) {
      swallow(runaway, :fish(fish.id), fish.mouth(), host, edit habitat)
      (fish.busy_jaws, fish.patience) = (1.6, full_patience)
      host.memory.note_meal(fish.id)
      return true
    }
  }

  false
}

fn swallow(runaway: Runaway, hunter: Hunter, mouth: Vec2, host: Octopus, edit habitat: Habitat) {
  if not habitat.ledger.eat(runaway.id, hunter) { panic("a shrimp that's swimming is fleeing") }
  habitat.announce(:eaten(runaway.id, hunter, host.id), runaway.body.at, mouth)
}
