// Everything that lives on the reef.
import shading { Vec2 }
import ../rules/ledger { OctopusId, ShrimpId }
import ../rules/memory { FishId }
import ./body { Body }
import ./fish { Fish }
import ./habitat { Habitat }
import ./logbook { Change, Logbook }
import ./net { Sweep }
import ./octopus { Octopus }
import ./party { Party }
import ./reef { Reef, full_radius }
import ./shrimp
import ./species { Species }
import ./stray { Stray, Traffic }
import ./tally { escapes_in, meals_in, punches_in }

const crevices_per_octopus = 9
const elbow_room: F32 = 2
const shoal_size = 3

// A tap this near to an octopus's middle is meant for it, whatever fish is nearer.
const octopus_radius: F32 = 1

// With many more fish than this, a slow computer couldn't keep up.
pub const most_fish = 2000

// In a longer step than this, a shrimp could jump right over its refuge.
pub const longest_step: F32 = 0.05

// How many of each species a stocked reef has for every ten octopuses.
table usual_count(species: Species) -> Size {
  :goatfish => 11
  :wrasse   => 11
  :grouper  => 7
  :sergeant => 9
}

// A party's place in the list is its octopus's id. `fish_count` includes those in the `bucket`.
pub type World {
  pub readonly habitat: Habitat,
  pub readonly parties: List<Party>,
  pub readonly strays: List<Stray> = [],
  pub readonly bucket: List<Stray> = [],
  pub readonly fish_count: Size = 0,
  pub readonly logbook: Logbook = Logbook(),
}
  claim every id, party in @parties { party.octopus.id == id }
  claim every party in @parties { party.follows_best_signal() and party.is_led_by_finder() }
  // Each shrimp that the ledger has as fleeing is swimming in just one party, and no other is.
  claim every id: ShrimpId {
    @parties.sum(party => shrimp.count_of(party.runaways, id))
      == Int(@habitat.ledger.fleeing.has(id))
  }
  // Between them, the octopuses remember just the meals that each fish has had.
  claim every id: FishId {
    @parties.sum(party => party.octopus.memory.of(id).taken) == @habitat.ledger.meals_of(:fish(id))
  }
  // Each fish is in just one party, or is a stray, or is in the bucket.
  claim every id: FishId {
    @parties.sum(party => party.count_of(id))
        + stray.count_of(@strays, id)
        + stray.count_of(@bucket, id)
      == Int(id < @fish_count)
  }
  // The logbook's spans, finished or not, add up to the reef's totals.
  claim @logbook.meals() == @habitat.ledger.eaten
  claim @logbook.total(:got_away) == @habitat.ledger.escaped
  claim @logbook.punches() == @parties.sum(party => party.punches)

// A reef that has octopuses and shrimp, but no fish yet.
pub fn World.new(take reef: Reef, seed: u32) -> World {
  var habitat = Habitat(reef, seed), parties = List<Party>()
  for id in 0..habitat.reef.crevices.size / crevices_per_octopus {
    at = habitat.reef.crevices[id * crevices_per_octopus]
    body = Body { at, facing: habitat.dice.bearing(), stroke: habitat.dice.between(0, 6) }

    // Their clocks differ, so that they don't all set off together.
    parties.push(Party { octopus: Octopus { id, body, clock: habitat.dice.between(-4, 2) } })
  }

  World { habitat, parties }
}

pub fn World.stocked(take reef: Reef, seed: u32) -> World {
  var world = World(reef, seed)
  for species in Species.all {
    for _ in 0..world.parties.size * usual_count(species) / 10 {
      crevice = world.habitat.dice.below(world.habitat.reef.crevices.size)
      at = world.habitat.reef.crevices[crevice]
      world.add_fish(species, at)
    }
  }

  world
}

// The viewer hides a handful of shrimp in the crevices that are nearest to this place.
pub fn World.hide_shrimp(edit self, at: Vec2) {
  for crevice in @habitat.reef.nearest_crevices(at, 3) {
    for _ in 0..4 {
      @habitat.ledger.settle(crevice)
      from = at + @habitat.dice.bearing() * 0.5
      @habitat.announce(:stocked(crevice), from, copy @habitat.reef.crevices[crevice])
      @logbook.mark(:hid_shrimp, 1)
    }
  }
}

// The viewer takes away the shrimp that are hiding round this place. It returns how many there
// were.
pub fn World.scoop(edit self, at: Vec2) -> Size {
  claim @habitat.is_scooped_from(old @habitat, at)

  // No animal is moved or told.
  claim identical(self, World { ..old self, habitat: @habitat, logbook: @logbook })

  // The count and the mark are of just the shrimp that have gone.
  claim result == (old @habitat.ledger).hidden.sum() - @habitat.ledger.hidden.sum()
  claim every change: Change {
    @logbook.marked(change)
      == (old @logbook).marked(change) + (if change == :scooped_shrimp { result } else { 0 })
  }

  claim if result == 0 { identical(self, old self) }

  count = @habitat.scoop(at)
  @logbook.mark(:scooped_shrimp, count)
  count
}

// The viewer lets a few fish go at this place. It returns false if the reef has no room for them.
pub fn World.release(edit self, species: Species, at: Vec2) -> Bool {
  if @fish_count + shoal_size > most_fish { return false }
  for _ in 0..shoal_size { @add_fish(species, at + @habitat.dice.bearing() * 0.4) }
  @logbook.mark(:added(species), shoal_size)
  true
}

fn World.add_fish(edit self, species: Species, at: Vec2) {
  body = Body { at, facing: @habitat.dice.bearing(), stroke: @habitat.dice.between(0, 6) }
  @strays.push(Stray { fish: Fish { id: @fish_count, species, body } })
  @fish_count += 1
  @logbook.enroll(species)
}

spec fn World.has_same_memories(self, other: World) -> Bool {
  @parties.size == other.parties.size and every id, party in @parties {
    identical(party.octopus.memory, other.parties[id].octopus.memory)
  }
}

// The viewer lifts fish into the bucket. It returns how many were caught.
pub fn World.net(edit self, sweep: Sweep) -> Size {
  claim @has_same_memories(old self) and identical(@habitat, old @habitat)
  claim @bucket.size == old @bucket.size + result and @fish_count == old @fish_count

  // It takes all the fish that it should, and no more.
  claim result
    == (old @strays).count(stray => sweep.catches(stray.fish))
      + (old @parties).sum(party => party.companions.count(fish => sweep.catches(fish)))
  claim every stray in @strays { not sweep.catches(stray.fish) }
  claim every party in @parties {
    every fish in party.companions { not sweep.catches(fish) }
  }

  var caught = List<Stray>()
  for index, edit party in @parties {
    invariant caught.size
      == (old @parties)[..index].sum(one => one.companions.count(fish => sweep.catches(fish)))
    invariant every id: FishId {
      @parties.sum(one => one.count_of(id)) + stray.count_of(caught, id)
        == (old @parties).sum(one => one.count_of(id))
    }

    caught.append(party.remove_netted(sweep, @habitat))
  }

  caught.append(stray.remove_netted(edit @strays, sweep))
  for stray in caught { @logbook.mark(:netted(stray.fish.species), 1) }
  count = caught.size
  @bucket.append(caught)
  count
}

// The viewer empties the bucket of one species.
pub fn World.put_back(edit self, species: Species) {
  claim identical(@parties, old @parties) and identical(@habitat, old @habitat)
  claim identical(@strays, old @strays + (old @bucket).filter(one => one.fish.species == species))
  claim every stray in @bucket { stray.fish.species != species }

  (returned, kept) = stray.sort_out(@bucket, species)
  @logbook.mark(:put_back(species), returned.size)
  @strays.append(returned)
  @bucket = kept
}

pub fn World.step(edit self, seconds: F32) {
  claim identical(@bucket, old @bucket)

  @habitat.step(seconds)
  var traffic = Traffic(@parties.size, @strays)
  for index in reverse 0..@strays.size {
    traffic.count(@strays[index], -1)
    if @strays[index].step(@parties, traffic, seconds) is some(host) {
      @parties[host].welcome(@strays.swap_remove(index).fish)
    } else {
      traffic.count(@strays[index], 1)
    }
  }

  // The older news is set aside, so that the logbook hears each happening just once.
  var news = @habitat.news.take()
  for edit party in @parties {
    invariant @logbook.meals() + meals_in(@habitat.news) == @habitat.ledger.eaten
    invariant @logbook.total(:got_away) + escapes_in(@habitat.news) == @habitat.ledger.escaped
    invariant @logbook.punches() + punches_in(@habitat.news) == @parties.sum(one => one.punches)

    @strays.append(party.step(edit @habitat, seconds))
  }

  @logbook.write_up(@habitat.news, @habitat.time)
  news.append(@habitat.news.take())
  @habitat.news = news
  @keep_octopuses_apart(seconds)
}

// One that's pouncing holds its ground.
fn World.keep_octopuses_apart(edit self, seconds: F32) {
  places = @parties.map(party => party.octopus.body.at)
  for edit party in @parties {
    if party.octopus.activity is :pouncing(_) { continue }
    here = party.octopus.body.at
    var push = Vec2.zero()
    for place in places {
      if (place.y - here.y).abs() < elbow_room and (place.x - here.x).abs() < elbow_room {
        push += party.octopus.body.push_from(place, elbow_room)
      }
    }

    party.octopus.body.at += push * (seconds * 0.4)
  }
}

// The reef that the page opens on. It has been running for a while, so the parties have formed and
// left some tracks.
pub fn World.opening() -> World {
  var world = World.stocked(Reef(full_radius), 1)
  for _ in 0..400 { world.step(longest_step) }
  world
}

// ## Choosing a party to watch

pub fn World.party_picked_at(self, at: Vec2) -> OctopusId {
  claim result < @parties.size

  // A tap within a meter of an octopus picks that octopus, or one that's at least as near.
  claim every party in @parties {
    gap = party.octopus.body.distance_to(at)
    if gap <= 1 { @parties[result].octopus.body.distance_to(at) <= gap }
  }

  // Any other tap passes over no party that has a nearer member.
  claim @parties.any(party => party.octopus.body.distance_to(at) <= 1)
    or not @parties.any(party => party.distance_to(at) < @parties[result].distance_to(at))

  nearest = @parties.min_by(party => party.octopus.body.distance_to(at))?.octopus
    else panic("a reef has octopuses")
  if nearest.body.distance_to(at) <= octopus_radius { return nearest.id }
  @parties.min_by(party => party.distance_to(at))?.octopus.id else panic("a reef has octopuses")
}

// The party with the most kinds of fish, and the nearest to the middle of those.
pub fn World.liveliest_party(self) -> OctopusId {
  @parties.min_by(party => party.octopus.body.at.length() - F32(party.variety()) * 500)?.octopus.id
    else panic("a reef has octopuses")
}

// The next party that has several kinds of fish, or just the next if none has.
pub fn World.lively_party_after(self, id: OctopusId) -> OctopusId {
  for offset in 1..@parties.size {
    next = (id + offset) % @parties.size
    if @parties[next].variety() >= 3 { return next }
  }

  (id + 1) % @parties.size
}
