// Long runs of the whole world, and the worlds that other files' tests start from.
import shading { vec2 }
import ./audits { Accounts, Fates, Following, Roll, step_for_news }
import ./habitat { Happening }
import ./reef { small_radius }
import ./running { Running, world_tick }
import ./scenes { Scene, body_at, mora }

// ## Worlds to start from

pub fn small_world(seed: u32) -> World { World.stocked(Reef(small_radius), seed) }

// A world that has the scene's party, as party 0, and a lone octopus at each of the `rivals`. No
// shrimp drift into it.
pub fn world_of(scene: Scene, rivals: List<Vec2> = []) -> World {
  var parties: List<Party> = [scene.party]
  parties[0].octopus.id = 0
  for at in rivals {
    parties.push(Party { octopus: Octopus { id: parties.size, body: body_at(at) } })
  }

  var world = World { habitat: Habitat { ..scene.habitat, larvae_due: -1e6 }, parties }

  // Ids are given out in order, so those that the scene doesn't use go to groupers far out at sea.
  in_scene = Map.of(
    scene.party.companions + scene.strays.map(stray => stray.fish),
    fish => (fish.id, fish.species),
  )
  for id in 0..=mora { world.add_fish(in_scene.get(id) else :grouper, vec2(900, 0)) }
  world.strays.retain(stray => not in_scene.has(stray.fish.id))
  world.strays.extend(scene.strays)
  world
}

// The octopus of a staged scene.
pub fn host_of(world: World) -> read Octopus { world.parties[0].octopus }

// Its pounce, if one has just landed.
pub fn landing_in(world: World) -> Happening? {
  world.habitat.news.first_where(event => event.what is :pounced(0, _, _, _))?.what
}

// ## Long runs

test "on a small reef, each flushed shrimp is eaten once or hides again, within ten seconds" {
  var world = small_world(each(1, 2, 3)), fates = Fates()
  for _ in 0..2700 {
    news = step_for_news(edit world, world_tick)
    fates.audit(world, news)
  }

  books = world.habitat.ledger
  expect fates.longest_flight < 10
  expect books.eaten > 20 and books.escaped > 20
}

test "until it pounces, an octopus is always heading for the best of the signals" {
  var world = small_world(each(1, 2)), following = Following()
  for _ in 0..2700 {
    world.step(world_tick)
    following.audit(world)
  }

  expect following.real_choices > 500 and following.ties > 20
}

test "octopuses learn that goatfish are more often right than wrasses" {
  var world = small_world(1)
  world.run_for(180)
  expect mean_record(world, :goatfish) > mean_record(world, :wrasse) + 10
}

fn mean_record(world: World, species: Species) -> Int {
  records = world.parties.flat_map(
    party => party.companions
      .filter(fish => fish.species == species)
      .map(fish => party.octopus.memory.of(fish.id).record)
  )
  records.sum() / records.size
}

// This takes the whole reef, since a small one can lie under a single cloud of larvae.
test "most pounces that follow a signal find shrimp, and most blind ones don't" {
  set_time_limit(2m)
  var world = World.stocked(Reef(full_radius), 1), led = List<Bool>(), blind = List<Bool>()
  for _ in 0..1800 {
    for event in step_for_news(edit world, world_tick) {
      :pounced(_, leader, flushed, _) = event.what else continue
      if leader is none { blind.push(flushed > 0) } else { led.push(flushed > 0) }
    }
  }

  expect led.count(found => found) > led.size * 6 / 10
  expect blind.count(found => found) < blind.size * 4 / 10
}

test "fish change parties, and none is lost or doubled on the way" {
  var world = small_world(1)
  world.run_for(10)
  founders = world.parties.map(party => party.companions.map(fish => fish.id))
  world.run_for(120)
  now = world.parties.map(party => party.companions.map(fish => fish.id))
  expect List.filled_by(now.size, id => now[id] != founders[id]).count(changed => changed)
    > now.size / 2

  everyone = now.flat_map(ids => ids) + world.strays.map(stray => stray.fish.id)
  expect everyone.sorted() == List.filled_by(world.fish_count, id => id)
}

test "a fish that's punched, or leaves, joins another party before it comes back" {
  var world = small_world(each(1, 2)), roll = Roll()
  for _ in 0..5400 {
    world.step(world_tick)
    roll.audit(world)
  }

  expect roll.moves > 100 and world.parties.sum(party => party.punches) > 20
}

// The test counts the flushes for itself, and doesn't look at any party's luck. Three to one is
// usual, but isn't a rule. Of the first forty seeds, 26, 36 and 40 miss it, with about 2.7 to one.
// So if it fails after a change to the animals, try more seeds before you blame the change.
test "a fish that passes over the nearest octopus mostly does so for one that has flushed more lately" {
  var world = small_world(each(1, 2, 3)), flushes = List<Flush>(), for_more = 0, for_fewer = 0
  world.run_for(300)
  for _ in 0..9000 {
    for event in step_for_news(edit world, world_tick) {
      :pounced(host, _, count, _) = event.what else continue
      flushes.push(Flush { host, count, time: event.time })
    }

    flushes.retain(flush => flush.time > world.habitat.time - 25)
    for stray in world.strays {
      chosen = stray.bound_for else continue
      nearest = world.parties
        .filter(party => party.octopus.id != stray.shunned)
        .min_by(party => party.octopus.body.distance_to(stray.fish.body.at))?.octopus.id
      lead = flushed_by(chosen, flushes) - flushed_by(nearest, flushes)
      if lead > 0 { for_more += 1 } else if lead < 0 { for_fewer += 1 }
    }
  }

  expect for_more > for_fewer * 3 > 0
}

data Flush { host: Int, count: Int, time: F64 }

fn flushed_by(host: Int?, flushes: [Flush]) -> Int {
  flushes.sum(flush => if flush.host == host { flush.count } else { 0 })
}

// A reef where each octopus starts with these companions.
fn world_with(party: [Species]) -> World {
  var world = World(Reef(small_radius), 1)
  for at in world.parties.map(other => other.octopus.body.at) {
    for species in party { world.add_fish(species, at) }
  }

  world
}

fn percent_escaped(party: [Species]) -> Int {
  var world = world_with(party)
  world.run_for(120)
  world.habitat.ledger.escaped * 100 / world.habitat.ledger.flushed
}

test "fewer shrimp get away when groupers block the exits" {
  expect percent_escaped([:goatfish, :grouper, :grouper]) < percent_escaped([:goatfish]) - 10
}

test "sergeants eat, but never help" {
  var world = world_with([:sergeant, :sergeant])
  world.run_for(60)
  known = world.parties.flat_map(
    party => List.filled_by(world.fish_count, id => party.octopus.memory.of(id))
  )
  expect known.sum(fish => fish.taken) > 20 and known.all(fish => fish.helped == 0)
}

test "an octopus remembers just what happened, and punches only a fish that took more than it found" {
  var world = small_world(each(1, 2, 3)), accounts = Accounts()
  for _ in 0..5400 {
    news = step_for_news(edit world, world_tick)
    accounts.audit(world, news)
  }

  accounts.audit_every_pair(world)
  expect accounts.punches > 20 and accounts.blocks > 20
}

// This is no rule, since on a larger or a busier reef some do. It notices if punches grow rare.
test "on two small reefs with no viewer, no freeloader stays in a party for a whole minute" {
  var world = small_world(each(1, 2)), freeloading_since = Map<(Int, Int), Int>()
  for second in 0..240 {
    world.run_for(1)
    var now = Map<(Int, Int), Int>()
    for host, party in world.parties {
      for fish in party.companions {
        if not party.octopus.memory.of(fish.id).is_freeloader() { continue }
        now[(host, fish.id)] = freeloading_since.get((host, fish.id)) else second
      }
    }

    expect now.all((_, since) => second - since < 60)
    freeloading_since = now
  }
}

test "no octopus gets stuck, even with the longest steps" {
  var world = small_world(each(1, 2, 3))
  var last_pounce = List.filled(world.parties.size, 0.0)
  for _ in 0..6000 {
    world.step(longest_step)
    for id, party in world.parties {
      if party.octopus.activity is :pouncing(_) { last_pounce[id] = world.habitat.time }
      expect world.habitat.time - last_pounce[id] < 45
      expect party.runaways.all(runaway => runaway.age < 10)
    }
  }
}

test "a track names the fish that was leading when each footprint was made" {
  var world = small_world(1), leading_species = Set<Species?>()
  for _ in 0..1800 {
    leaders = world.parties.map(party => party.octopus.leader?.fish)
    world.step(world_tick)
    for id, party in world.parties {
      print = party.track.prints.last() else continue
      if print.time != world.habitat.time { continue }
      expect print.leader?.fish == leaders[id]
      leading_species.add(print.leader?.species)
    }
  }

  expect leading_species.size == 3
    and leading_species.has(none)
    and leading_species.has(:goatfish)
    and leading_species.has(:wrasse)
}

test "shrimp that the viewer hides go to the nearest crevices, and are soon found" {
  var world = small_world(1)
  (place, before) = (vec2(3, -2), copy world.habitat.ledger.hidden)
  nearest = world.habitat.reef.nearest_crevices(place, 3)
  world.hide_shrimp(place)
  for crevice, count in world.habitat.ledger.hidden {
    expect count == before[crevice] + (if nearest.has(crevice) { 4 } else { 0 })
  }

  var is_found = false
  for _ in 0..900 {
    for event in step_for_news(edit world, world_tick) {
      is_there = nearest.any(crevice => world.habitat.reef.crevices[crevice] == event.to)
      if is_there and event.what is :pounced(_, some(_), flushed, _) and flushed >= 4 {
        is_found = true
      }
    }
  }

  expect is_found
}

test "fish that are let go far out at sea find their way to a party" {
  var world = World(Reef(small_radius), 1)
  expect world.release(each(Species.all), vec2(70, 60))
  var has_joined = false
  for _ in 0..90 {
    world.run_for(1)
    if world.strays.is_empty() { has_joined = true }
  }

  expect has_joined
}

// The most fish that any party has in this many seconds.
fn largest_party(edit world: World, seconds: Int) -> Int {
  var largest = 0
  for _ in 0..seconds * 20 {
    world.step(longest_step)
    for party in world.parties { largest = max(largest, party.companions.size) }
  }

  largest
}

test "fish that are let go in one spot, in a pause, don't all join one party" {
  set_time_limit(2m)
  var world = World.stocked(Reef(full_radius), 1)
  while world.release(:sergeant, vec2(3, 3)) {}
  expect 10 < largest_party(edit world, 15) < 50

  // Nor do they roam the reef as one shoal that no party can hold.
  world.run_for(25)
  expect world.strays.size < 300
}

type Shoals = Int where 1 <= it <= 100
type Releases = List<(Species, Shoals)> where 1 <= it.size <= 3

test "wherever fish are let go, no party gets far more than its share of them" (
  releases: Releases,
  x: i8,
  y: i8,
  seed: u32,
) {
  set_time_limit(3m)
  var world = small_world(seed)
  for (species, shoals) in releases {
    for _ in 0..shoals { expect world.release(species, vec2(F32(x), F32(y)) * 0.2) }
  }

  expect largest_party(edit world, 10) < world.fish_count / world.parties.size + 50
}

test "a full reef takes no more fish" {
  var world = small_world(1)
  while world.release(:sergeant, vec2(0, 0)) {}
  expect 1998 <= world.fish_count <= 2000 and world.strays.size == world.fish_count
}

test "a blocker that gets no meal leaves, however busy its party is" {
  var world = small_world(1)
  for _ in 0..180 {
    world.run_for(1)
    expect world.parties.all(
      party => party.companions.all(fish => fish.species is not :grouper or fish.patience > 0)
    )
  }
}

test "new shrimp keep drifting in, so the hunting never runs out" {
  var world = small_world(1)
  world.run_for(300)
  before = copy world.habitat.ledger
  world.run_for(60)
  after = world.habitat.ledger
  expect after.arrived > before.arrived + 50 and after.eaten > before.eaten + 50
}

// ## Known figures

// A change to the animals' rules will move these figures, but nothing else should.

test "the opening reef, left alone until 5:00, comes to known figures" {
  set_time_limit(4m)
  var world = World.opening()
  for _ in 0..5600 { world.step(0.05) }
  books = world.habitat.ledger
  expect (books.flushed, books.eaten, books.escaped, books.fleeing.size) == (13642, 9754, 3832, 56)
  expect books.hidden.sum() == 1319 and world.parties.sum(party => party.punches) == 1861
}

test "a small reef that's given shrimp and fish comes to known figures" {
  var world = small_world(1)
  world.run_for(60)
  world.hide_shrimp(vec2(3, -2))
  expect world.release(:wrasse, vec2(3, -2))
  world.run_for(120)
  (books, punches) = (world.habitat.ledger, world.parties.sum(party => party.punches))
  seating = world.parties.sum(party => party.companions.sum(fish => fish.id * party.octopus.id))
  expect (books.arrived, books.eaten, books.escaped, punches, seating)
    == (807, 633, 246, 103, 19126)
}

test "a small reef where fish are also netted and put back comes to known figures" {
  var world = small_world(2)
  world.run_for(30)
  world.hide_shrimp(vec2(3, -2))
  expect world.release(:goatfish, vec2(3, -2)) and world.net(:all_of(:sergeant)) > 0
  world.run_for(30)
  expect world.net(:around(copy world.parties[0].octopus.body.at)) > 0
  world.put_back(:sergeant)
  world.run_for(120)
  (books, punches) = (world.habitat.ledger, world.parties.sum(party => party.punches))
  seating = world.parties.sum(party => party.companions.sum(fish => fish.id * party.octopus.id))
  expect (books.arrived, books.eaten, books.escaped, punches, seating) == (776, 596, 308, 85, 18484)
}
