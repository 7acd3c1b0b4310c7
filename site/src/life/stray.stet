// A fish that's between parties.
import ../rules/ledger { OctopusId }
import ./fish { Fish }
import ./party { Party }

const joining_distance: F32 = 2.5
const seconds_between_looks: F32 = 1.5

pub data Stray { fish: Fish, bound_for: OctopusId? = none }

// Returns the party that it has reached.
pub fn Stray.step(edit self, parties: [Party], seconds: F32) -> OctopusId? {
  if @bound_for is none or @fish.clock > seconds_between_looks {
    @bound_for = most_promising(@fish, parties)
    @fish.begin(:idle)
  }

  host = try @bound_for
  goal = parties[host].octopus.body.at
  @fish.swim(goal, @fish.species.pace, goal, seconds)
  if @fish.body.distance_to(goal) < joining_distance { host } else { none }
}

// Fish gather round an octopus that has been flushing shrimp lately, unless it's far off or
// crowded.
fn most_promising(fish: Fish, parties: [Party]) -> OctopusId? {
  var best: OctopusId? = none, best_appeal = F32.min_value()
  for id, party in parties {
    crowding = F32(
      party.companions.size + party.companions.count(other => other.species == fish.species) * 2
    )
    appeal =
      party.luck.sqrt() * 2.5 - crowding * 0.5 - fish.body.distance_to(party.octopus.body.at) * 0.45
    if appeal > best_appeal and fish.shunned != id { (best, best_appeal) = (id, appeal) }
  }

  best
}
