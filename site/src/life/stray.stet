// A fish that's between parties.
import shading { Vec2, direction }
import ../rules/ledger { OctopusId }
import ../rules/memory { FishId, Punch }
import ./fish { Fish }
import ./net { Sweep }
import ./octopus { Octopus }
import ./party { Party }
import ./species { Species }

const joining_distance: F32 = 2.5
const seconds_between_looks: F32 = 1.5
pub const dazed_seconds: F32 = 2.4

// It won't go straight back to the octopus that it has `shunned`. `dazed` counts down after a
// punch.
pub data Stray {
  fish: Fish,
  shunned: OctopusId? = none,
  bound_for: OctopusId? = none,
  dazed: F32 = 0,
} where bound_for is none or bound_for != shunned

pub spec fn count_of(strays: [Stray], id: FishId) -> Int { strays.count(one => one.fish.id == id) }

// Takes out the strays that the viewer's net has caught, and returns them.
pub fn remove_netted(edit strays: List<Stray>, sweep: Sweep) -> List<Stray> {
  claim every id: FishId {
    count_of(strays, id) + count_of(result, id) == count_of(old strays, id)
  }

  claim result.size == (old strays).count(one => sweep.catches(one.fish))
  claim every one in strays { not sweep.catches(one.fish) }

  var caught = List<Stray>()
  for one in strays.take() {
    if sweep.catches(one.fish) {
      caught.push(Stray.netted(one.fish, one.shunned))
    } else {
      strays.push(one)
    }
  }

  caught
}

// The strays of this species, and the rest.
pub fn sort_out(strays: [Stray], species: Species) -> (List<Stray>, List<Stray>) {
  claim every id: FishId {
    count_of(result.0, id) + count_of(result.1, id) == count_of(strays, id)
  }

  claim identical(result.0, strays.filter(one => one.fish.species == species))
  claim every one in result.1 { one.fish.species != species }

  var chosen = List<Stray>(), rest = List<Stray>()
  for one in strays {
    if one.fish.species == species { chosen.push(one) } else { rest.push(one) }
  }

  (chosen, rest)
}

// How many strays of each species are on their way to each party. Without this, a shoal that set
// off together would all choose the one party that had looked empty.
pub type Traffic { bound: List<[Int; Species.all.size]> }

pub fn Traffic.new(party_count: Size, strays: [Stray]) -> Traffic {
  var traffic = Traffic { bound: List.filled(party_count, [0; Species.all.size]) }
  for stray in strays { traffic.count(stray, 1) }
  traffic
}

pub fn Traffic.count(edit self, stray: Stray, change: Int) {
  if stray.bound_for is some(host) { @bound[host][Int(stray.fish.species)] += change }
}

pub fn Stray.punched(take fish: Fish, punch: Punch, by: Octopus) -> Stray {
  proved require punch.fish == fish.id

  fish.body.velocity = (fish.body.at - by.body.at).normalize_or_zero() * 6.5
  fish.begin(:idle)
  Stray { fish, shunned: by.id, dazed: dazed_seconds }
}

// A netted fish waits in the bucket as the stray that it will be, at rest where it was taken.
pub fn Stray.netted(take fish: Fish, shunned: OctopusId?) -> Stray {
  claim result.shunned == shunned and result.fish.id == fish.id
  claim result.fish.species == fish.species and identical(result.fish.body.at, fish.body.at)

  (fish.body.velocity, fish.body.turning) = (Vec2.zero(), 0)
  fish.begin(:idle)
  Stray { fish, shunned }
}

// It spins away from the blow, and slowly comes to rest.
fn Stray.tumble(edit self, seconds: F32) {
  @dazed -= seconds
  edit body = @fish.body
  body.velocity *= 1 - seconds * 2
  body.at += body.velocity * seconds
  body.turning = body.velocity.length() * 3.5
  body.facing = body.facing.rotate(direction(body.turning * seconds))
}

// Returns the party that it has reached. `others` doesn't count this fish.
pub fn Stray.step(edit self, parties: [Party], others: Traffic, seconds: F32) -> OctopusId? {
  claim result is none or result != @shunned
  claim @shunned == old @shunned and @fish.id == old @fish.id

  if @dazed > 0 {
    @tumble(seconds)
    return none
  }

  if @bound_for is none or @fish.clock > seconds_between_looks {
    @bound_for = @most_promising(parties, others)
    @fish.begin(:idle)
  }

  host = try @bound_for
  goal = parties[host].octopus.body.at
  @fish.swim(goal, @fish.species.pace, goal, seconds)
  if @fish.body.distance_to(goal) < joining_distance { host } else { none }
}

// Fish gather round an octopus that has been flushing shrimp lately, unless it's far off or
// crowded.
fn Stray.most_promising(self, parties: [Party], others: Traffic) -> OctopusId? {
  claim result is none or result != @shunned

  fish = @fish
  var best: OctopusId? = none, best_appeal = F32.min_value()
  for id, party in parties {
    coming = others.bound[id]
    rivals =
      party.companions.count(other => other.species == fish.species) + coming[Int(fish.species)]
    crowding = F32(party.companions.size + coming.sum() + rivals * 2)
    appeal =
      party.luck.sqrt() * 2.5 - crowding * 0.5 - fish.body.distance_to(party.octopus.body.at) * 0.45
    if appeal > best_appeal and @shunned != id { (best, best_appeal) = (id, appeal) }
  }

  best
}
