import math { tau }
import shading { direction, vec2 }
import ../page/findings { Findings }
import ../page/names
import ../page/report { PartyReport, diary_line }
import ../picture/shrimps
import ../rules/ledger { CreviceId, Ledger }
import ../rules/memory { Acquaintance }
import ./audits { Accounts, Fates, Following, Roll, step_for_news }
import ./fish { Errand }
import ./habitat { Happening }
import ./logbook { Change, Line }
import ./reef { full_radius }

const tick: F32 = 1.0 / 30.0

fn small_world(seed: u32) -> World { World.stocked(Reef(vec2(32, 22)), seed) }

test "on a small reef, each flushed shrimp is eaten once or hides again, within ten seconds" {
  var world = small_world(each(1, 2, 3)), fates = Fates()
  for _ in 0..2700 {
    news = step_for_news(edit world, tick)
    fates.audit(world, news)
  }

  books = world.habitat.ledger
  expect fates.longest_flight < 10
  expect books.eaten > 20 and books.escaped > 20
}

fn run_for(edit world: World, seconds: Int) {
  for _ in 0..seconds * 30 { world.step(tick) }
}

test "until it pounces, an octopus is always heading for the best of the signals" {
  var world = small_world(each(1, 2)), following = Following()
  for _ in 0..2700 {
    world.step(tick)
    following.audit(world)
  }

  expect following.real_choices > 500 and following.ties > 20
}

test "octopuses learn that goatfish are more often right than wrasses" {
  var world = small_world(1)
  run_for(edit world, 180)
  expect mean_record(world, :goatfish) > mean_record(world, :wrasse) + 10
}

fn mean_record(world: World, species: Species) -> Int {
  records = world.parties.flat_map(
    party => party.companions
      .filter(fish => fish.species == species)
      .map(fish => party.octopus.memory.of(fish.id).record)
  )
  records.sum() / records.size
}

// This takes the whole reef, since a small one can lie under a single cloud of larvae.
test "most pounces that follow a signal find shrimp, and most blind ones don't" {
  set_time_limit(2m)
  var world = World.stocked(Reef(full_radius), 1), led = List<Bool>(), blind = List<Bool>()
  for _ in 0..1800 {
    for event in step_for_news(edit world, tick) {
      :pounced(_, leader, flushed, _) = event.what else continue
      if leader is none { blind.push(flushed > 0) } else { led.push(flushed > 0) }
    }
  }

  expect led.count(found => found) > led.size * 6 / 10
  expect blind.count(found => found) < blind.size * 4 / 10
}

test "fish change parties, and none is lost or doubled on the way" {
  var world = small_world(1)
  run_for(edit world, 10)
  founders = world.parties.map(party => party.companions.map(fish => fish.id))
  run_for(edit world, 120)
  now = world.parties.map(party => party.companions.map(fish => fish.id))
  expect List.filled_by(now.size, id => now[id] != founders[id]).count(changed => changed)
    > now.size / 2

  everyone = now.flat_map(ids => ids) + world.strays.map(stray => stray.fish.id)
  expect everyone.sorted() == List.filled_by(world.fish_count, id => id)
}

test "a fish that's punched, or leaves, joins another party before it comes back" {
  var world = small_world(each(1, 2)), roll = Roll()
  for _ in 0..5400 {
    world.step(tick)
    roll.audit(world)
  }

  expect roll.moves > 100 and world.parties.sum(party => party.punches) > 20
}

// The test counts the flushes for itself, and doesn't look at any party's luck.
test "a fish that passes over the nearest octopus mostly does so for one that has flushed more lately" {
  var world = small_world(each(1, 2, 3)), flushes = List<Flush>(), for_more = 0, for_fewer = 0
  run_for(edit world, 300)
  for _ in 0..9000 {
    for event in step_for_news(edit world, tick) {
      :pounced(host, _, count, _) = event.what else continue
      flushes.push(Flush { host, count, time: event.time })
    }

    flushes.retain(flush => flush.time > world.habitat.time - 25)
    for stray in world.strays {
      chosen = stray.bound_for else continue
      nearest = world.parties
        .filter(party => party.octopus.id != stray.shunned)
        .min_by(party => party.octopus.body.distance_to(stray.fish.body.at))?.octopus.id
      lead = flushed_by(chosen, flushes) - flushed_by(nearest, flushes)
      if lead > 0 { for_more += 1 } else if lead < 0 { for_fewer += 1 }
    }
  }

  expect for_more > for_fewer * 3 > 0
}

data Flush { host: Int, count: Int, time: F64 }

fn flushed_by(host: Int?, flushes: [Flush]) -> Int {
  flushes.sum(flush => if flush.host == host { flush.count } else { 0 })
}

// A reef where each octopus starts with these companions.
fn world_with(party: [Species]) -> World {
  var world = World(Reef(vec2(32, 22)), 1)
  for at in world.parties.map(other => other.octopus.body.at) {
    for species in party { world.add_fish(species, at) }
  }

  world
}

fn percent_escaped(party: [Species]) -> Int {
  var world = world_with(party)
  run_for(edit world, 120)
  world.habitat.ledger.escaped * 100 / world.habitat.ledger.flushed
}

test "fewer shrimp get away when groupers block the exits" {
  expect percent_escaped([:goatfish, :grouper, :grouper]) < percent_escaped([:goatfish]) - 10
}

test "sergeants eat, but never help" {
  var world = world_with([:sergeant, :sergeant])
  run_for(edit world, 60)
  known = world.parties.flat_map(
    party => List.filled_by(world.fish_count, id => party.octopus.memory.of(id))
  )
  expect known.sum(fish => fish.taken) > 20 and known.all(fish => fish.helped == 0)
}

test "an octopus remembers just what happened, and punches only a fish that took more than it found" {
  var world = small_world(each(1, 2, 3)), accounts = Accounts()
  for _ in 0..5400 {
    news = step_for_news(edit world, tick)
    accounts.audit(world, news)
  }

  accounts.audit_every_pair(world)
  expect accounts.punches > 20 and accounts.blocks > 20
}

// This is no rule, since on a larger or a busier reef some do. It notices if punches grow rare.
test "on two small reefs with no viewer, no freeloader stays in a party for a whole minute" {
  var world = small_world(each(1, 2)), freeloading_since = Map<(Int, Int), Int>()
  for second in 0..240 {
    run_for(edit world, 1)
    var now = Map<(Int, Int), Int>()
    for host, party in world.parties {
      for fish in party.companions {
        if not party.octopus.memory.of(fish.id).is_freeloader() { continue }
        now[(host, fish.id)] = freeloading_since.get((host, fish.id)) else second
      }
    }

    expect now.all((_, since) => second - since < 60)
    freeloading_since = now
  }
}

test "no octopus gets stuck, even with the longest steps" {
  var world = small_world(each(1, 2, 3))
  var last_pounce = List.filled(world.parties.size, 0.0)
  for _ in 0..6000 {
    world.step(longest_step)
    for id, party in world.parties {
      if party.octopus.activity is :pouncing(_) { last_pounce[id] = world.habitat.time }
      expect world.habitat.time - last_pounce[id] < 45
      expect party.runaways.all(runaway => runaway.age < 10)
    }
  }
}

test "a track names the fish that was leading when each footprint was made" {
  var world = small_world(1), guides = Set<Species?>()
  for _ in 0..1800 {
    leaders = world.parties.map(party => party.octopus.leader?.fish)
    world.step(tick)
    for id, party in world.parties {
      print = party.track.prints.last() else continue
      if print.time != world.habitat.time { continue }
      expect print.guide?.fish == leaders[id]
      guides.add(print.guide?.species)
    }
  }

  expect guides.size == 3 and guides.has(none) and guides.has(:goatfish) and guides.has(:wrasse)
}

test "shrimp that the viewer hides go to the nearest crevices, and are soon found" {
  var world = small_world(1)
  (place, before) = (vec2(3, -2), copy world.habitat.ledger.hidden)
  nearest = world.habitat.reef.nearest_crevices(place, 3)
  world.hide_shrimp(place)
  for crevice, count in world.habitat.ledger.hidden {
    expect count == before[crevice] + (if nearest.has(crevice) { 4 } else { 0 })
  }

  var is_found = false
  for _ in 0..900 {
    for event in step_for_news(edit world, tick) {
      is_there = nearest.any(crevice => world.habitat.reef.crevices[crevice] == event.to)
      if is_there and event.what is :pounced(_, some(_), flushed, _) and flushed >= 4 {
        is_found = true
      }
    }
  }

  expect is_found
}

test "fish that are let go far out at sea find their way to a party" {
  var world = World(Reef(vec2(32, 22)), 1)
  expect world.release(each(Species.all), vec2(70, 60))
  var has_joined = false
  for _ in 0..90 {
    run_for(edit world, 1)
    if world.strays.is_empty() { has_joined = true }
  }

  expect has_joined
}

// The most fish that any party has in this many seconds.
fn largest_party(edit world: World, seconds: Int) -> Int {
  var largest = 0
  for _ in 0..seconds * 20 {
    world.step(longest_step)
    for party in world.parties { largest = max(largest, party.companions.size) }
  }

  largest
}

test "fish that are let go in one spot, in a pause, don't all join one party" {
  set_time_limit(2m)
  var world = World.stocked(Reef(full_radius), 1)
  while world.release(:sergeant, vec2(3, 3)) {}
  expect 10 < largest_party(edit world, 15) < 50

  // Nor do they roam the reef as one shoal that no party can hold.
  run_for(edit world, 25)
  expect world.strays.size < 300
}

type Shoals = Int where 1 <= it <= 100
type Releases = List<(Species, Shoals)> where 1 <= it.size <= 3

test "wherever fish are let go, no party gets far more than its share of them" (
  releases: Releases,
  x: i8,
  y: i8,
  seed: u32,
) {
  set_time_limit(3m)
  var world = small_world(seed)
  for (species, shoals) in releases {
    for _ in 0..shoals { expect world.release(species, vec2(F32(x), F32(y)) * 0.2) }
  }

  expect largest_party(edit world, 10) < world.fish_count / world.parties.size + 50
}

test "a full reef takes no more fish" {
  var world = small_world(1)
  while world.release(:sergeant, vec2(0, 0)) {}
  expect 1998 <= world.fish_count <= 2000 and world.strays.size == world.fish_count
}

test "a blocker that gets no meal leaves, however busy its party is" {
  var world = small_world(1)
  for _ in 0..180 {
    run_for(edit world, 1)
    expect world.parties.all(
      party => party.companions.all(fish => fish.species is not :grouper or fish.patience > 0)
    )
  }
}

test "new shrimp keep drifting in, so the hunting never runs out" {
  var world = small_world(1)
  run_for(edit world, 300)
  before = copy world.habitat.ledger
  run_for(edit world, 60)
  after = world.habitat.ledger
  expect after.arrived > before.arrived + 50 and after.eaten > before.eaten + 50
}

test "the opening reef, left alone until 5:00, comes to known figures" {
  set_time_limit(4m)
  var world = World.opening()
  for _ in 0..5600 { world.step(0.05) }
  books = world.habitat.ledger
  expect (books.flushed, books.eaten, books.escaped, books.fleeing.size) == (13642, 9754, 3832, 56)
  expect books.hidden.sum() == 1319 and world.parties.sum(party => party.punches) == 1861
}

// These figures were taken before there was a net or a logbook. A change to the animals' rules will
// move them, but nothing else should.
test "a reef where nothing is netted plays out as it always has" {
  var world = small_world(1)
  run_for(edit world, 60)
  world.hide_shrimp(vec2(3, -2))
  expect world.release(:wrasse, vec2(3, -2))
  run_for(edit world, 120)
  (books, punches) = (world.habitat.ledger, world.parties.sum(party => party.punches))
  seating = world.parties.sum(party => party.companions.sum(fish => fish.id * party.octopus.id))
  expect (books.arrived, books.eaten, books.escaped, punches, seating)
    == (807, 633, 246, 103, 19126)
}

// These were taken before there was a scoop, with each of the other tools in use.
test "a reef where nothing is scooped plays out as it always has" {
  var world = small_world(2)
  run_for(edit world, 30)
  world.hide_shrimp(vec2(3, -2))
  expect world.release(:goatfish, vec2(3, -2)) and world.net(:all_of(:sergeant)) > 0
  run_for(edit world, 30)
  expect world.net(:around(copy world.parties[0].octopus.body.at)) > 0
  world.put_back(:sergeant)
  run_for(edit world, 120)
  (books, punches) = (world.habitat.ledger, world.parties.sum(party => party.punches))
  seating = world.parties.sum(party => party.companions.sum(fish => fish.id * party.octopus.id))
  expect (books.arrived, books.eaten, books.escaped, punches, seating) == (776, 596, 308, 85, 18484)
}

// ## The net and the bucket

// The page gives these names to these two fish.
const mora = 126
const zish = 40

fn part_of(id: FishId) -> Species {
  if id == mora { return :goatfish }
  if id == zish { return :wrasse }
  if id < 2 { :sergeant } else { :grouper }
}

// The fish are strays far out at sea, until a test moves them. The first octopus has a record of 67
// for Mora. There are no shrimp, and none drift in.
fn stage() -> World {
  var world = World(Reef(vec2(32, 22)), 1)
  for id in 0..=mora { world.add_fish(part_of(id), vec2(900, 0)) }
  (world.habitat.ledger, world.habitat.larvae_due) =
    (Ledger(world.habitat.reef.crevices.size), -1e6)
  world.parties[0].octopus.memory.note_signal(mora, 1)
  world
}

fn host_of(world: World) -> read Octopus { world.parties[0].octopus }

fn place_stray(edit world: World, id: FishId, at: Vec2) -> Size {
  index = world.strays.find_where(stray => stray.fish.id == id) else panic("it's a stray")
  world.strays[index].fish.body.at = at
  index
}

// Moves a stray into the first party.
fn seat(edit world: World, id: FishId, at: Vec2, errand: Errand) {
  index = place_stray(edit world, id, at)
  world.parties[0].companions.push(Fish { ..world.strays.remove(index).fish, errand })
}

fn signal(edit world: World, id: FishId, crevice: CreviceId) {
  seat(edit world, id, world.habitat.reef.crevices[crevice] + vec2(0.8, 0), :signaling(crevice))
}

// The nearest crevice that's at least `meters` from this place.
fn crevice_beyond(world: World, place: Vec2, meters: F32) -> CreviceId {
  reef = world.habitat.reef
  reef.nearest_crevices(place, reef.crevices.size)
      .first_where(crevice => (reef.crevices[crevice] - place).length() >= meters)
    else panic("the reef has such a crevice")
}

fn run_until(edit world: World, is_done: fn(World) -> Bool) {
  for _ in 0..1800 {
    world.step(tick)
    if is_done(world) { return }
  }

  panic("it didn't happen in a minute")
}

fn ids_of(strays: [Stray]) -> List<FishId> { strays.map(stray => stray.fish.id).sorted() }

test "the net lifts strays and companions within three meters, and no others" {
  var world = stage()
  tap = vec2(1, 2)
  _ = place_stray(edit world, 0, tap + vec2(2.9, 0))
  seat(edit world, 1, tap - vec2(2.9, 0), :idle)
  _ = place_stray(edit world, 2, tap + vec2(0, 3.1))
  seat(edit world, 3, tap + vec2(2.2, 2.2), :idle)
  expect world.net(:around(tap)) == 2 and ids_of(world.bucket) == [0, 1]
  expect world.parties[0].companions.map(fish => fish.id) == [3]
  expect ids_of(world.strays).has(2) and not ids_of(world.strays).has(0)

  before = copy world
  expect world.net(:around(tap)) == 0 and world == before
}

test "an octopus whose leader is netted turns at once to the best signal that's left" {
  var world = stage()
  far = crevice_beyond(world, host_of(world).body.at, 14)
  near = crevice_beyond(world, host_of(world).body.at, 5)
  signal(edit world, mora, far)
  signal(edit world, zish, near)
  seat(edit world, 2, copy host_of(world).body.at, :idle)
  run_for(edit world, 2)
  expect PartyReport.of(world.parties[0]).doing == "Following Mora the goatfish"

  expect world.net(:around(copy world.parties[0].companions[0].body.at)) == 1
  shown = PartyReport.of(world.parties[0])
  expect shown.doing == "Following Zish the wrasse" and host_of(world).target() == near
  expect shown.shares.any(share => share.name == "Mora" and share.species == Species.goatfish)
  expect world.parties[0].companions[1].errand is :guarding(crevice, _) and crevice == near

  expect world.net(:all_of(:wrasse)) == 1
  expect host_of(world).leader is none and host_of(world).activity is :resting
  run_for(edit world, 20)
  expect [mora, zish].map(id => host_of(world).memory.of(id).record) == [67, 50]
}

fn landing_in(world: World) -> Happening? {
  world.habitat.news.first_where(event => event.what is :pounced(0, _, _, _))?.what
}

test "a pounce that has begun lands as usual, and credits finders that have been netted" {
  var world = stage()
  crevice = crevice_beyond(world, host_of(world).body.at, 3)
  for _ in 0..3 { world.habitat.ledger.settle(crevice) }
  for id in [mora, zish] { signal(edit world, id, crevice) }
  run_until(edit world, now => host_of(now).activity is :pouncing(_))
  expect world.net(:around(copy world.habitat.reef.crevices[crevice])) == 2

  // It makes no difference if they're back before it lands.
  if each(false, true) {
    for species in Species.all { world.put_back(species) }
  }

  run_until(edit world, now => landing_in(now) is not none)
  expect host_of(world).memory.of(mora) == Acquaintance { record: 78, helped: 3 }
  expect host_of(world).memory.of(zish) == Acquaintance { record: 50, helped: 3 }
  expect diary_line(landing_in(world) else panic("it has landed"), world.parties[0])
    == "Mora was right: 3 shrimp flushed. Zish signaled there too."
  lines: [Line; 4] = [:led(:goatfish), :helped(:goatfish), :led(:wrasse), :helped(:wrasse)]
  expect lines.map(line => world.logbook.current.count(line)) == [1, 3, 0, 3]
}

// Sergeant 0 has taken two shrimp, and its octopus has just begun to swing at it.
fn stage_swing() -> World {
  var world = stage()
  seat(edit world, 0, host_of(world).body.at + vec2(1, 1), :idle)
  for _ in 0..2 { world.parties[0].octopus.memory.note_meal(0) }
  world.parties[0].temper.anger = 20
  world.step(tick)
  expect world.parties[0].temper.swing?.fish == 0
  world
}

test "a swing at a netted fish misses, but the fish still owes when it's put back" {
  var world = stage_swing()
  expect world.net(:around(copy host_of(world).body.at)) == 1

  // It may be back in the party before the blow is due.
  run_for(edit world, each(0, 1))
  world.put_back(:sergeant)
  world.step(tick)
  expect PartyReport.of(world.parties[0]).companions.map(fish => fish.taken) == [2]
  run_until(edit world, now => now.parties[0].temper.swing is none)
  expect world.parties[0].punches == 0 and host_of(world).memory.of(0).punches == 0
  expect world.logbook.current.count(:punched(:sergeant)) == 0

  run_until(edit world, now => now.parties[0].punches == 1)
  expect host_of(world).memory.of(0) == Acquaintance { taken: 2, punches: 1 }
}

test "a swing still lands if it's another fish that's netted" {
  var world = stage_swing()
  seat(edit world, 2, host_of(world).body.at - vec2(1, 1), :idle)
  expect world.net(:all_of(:grouper)) > 0
  run_for(edit world, 1)
  expect world.parties[0].punches == 1
}

test "a fish that's netted as it tumbles from a punch still shuns that octopus" {
  var world = stage_swing()
  run_until(edit world, now => now.parties[0].punches == 1)
  expect world.net(:around(copy host_of(world).body.at)) == 1
  world.put_back(:sergeant)

  returned = copy world.strays.last() else panic("it's back")
  expect returned.fish.body.distance_to(host_of(world).body.at) < 2.5
  run_until(edit world, now => not ids_of(now.strays).has(0))
  expect world.parties.find_where(party => party.companions.any(fish => fish.id == 0)) is some(host)
    and host != 0
}

// Each sergeant on the reef, with its place.
fn sergeants_in(world: World) -> List<(FishId, Vec2)> {
  everyone = world.parties.flat_map(party => party.companions) + world.strays.map(one => one.fish)
  everyone
    .filter(fish => fish.species is :sergeant)
    .map(fish => (fish.id, fish.body.at))
    .sorted_by(one => one.0)
}

test "the sergeants can be taken out, and come back to the same places however long they wait" {
  var world = World.opening()
  before = sergeants_in(world)
  expect world.net(:all_of(:sergeant)) == 188 and sergeants_in(world).is_empty()
  expect world.net(:all_of(:wrasse)) == 229
  run_for(edit world, each(0, 5))
  world.put_back(:sergeant)
  expect sergeants_in(world) == before and world.bucket.size == 229 and world.fish_count == 792
}

test "fish in the bucket count toward the limit, and can always be put back" {
  var world = World.opening()
  while world.release(:goatfish, vec2(0, 0)) {}
  expect world.fish_count == 1998 and world.net(:all_of(:sergeant)) == 188
  expect not world.release(:goatfish, vec2(0, 0))
  world.put_back(:sergeant)
  expect sergeants_in(world).size == 188 and world.bucket.is_empty()
}

// ## The scoop

fn stock(edit world: World, crevice: CreviceId, count: Int) {
  for _ in 0..count { world.habitat.ledger.settle(crevice) }
}

fn stories_in(world: World) -> List<Text> { Findings.of(world, none).marks.map(mark => mark.story) }

// A place that has crevices at each of these distances, to within two centimeters.
fn place_among(reef: Reef, distances: [F32]) -> (Vec2, List<Int>) {
  for middle in reef.crevices {
    for turn in 0..200 {
      at = middle + direction(F32(turn) / 200 * tau) * distances[0]
      found = distances.filter_map(
        meters => reef.crevices.find_where(other => ((other - at).length() - meters).abs() < 0.02)
      )
      if found.size == distances.size { return (at, found) }
    }
  }

  panic("the reef has such a place")
}

test "the scoop empties the crevices within three meters, and marks the logbook if it took any" {
  var world = stage()
  (tap, crevices) = place_among(world.habitat.reef, [1, 2.9, 3.1])
  for index, crevice in crevices { stock(edit world, crevice, index + 2) }
  seat(edit world, mora, tap, :idle)
  _ = place_stray(edit world, zish, tap)
  before = copy world
  var netted = copy world
  expect netted.net(:around(tap)) == 2 and netted.habitat == before.habitat

  expect world.scoop(tap) == 5
  books = copy world.habitat.ledger
  expect crevices.map(crevice => books.hidden[crevice]) == [0, 0, 4]
  expect (books.hidden.sum(), books.eaten, books.escaped) == (4, 0, 0)
  expect world.parties == before.parties and world.strays == before.strays

  expect world.scoop(tap) == 0 and stories_in(world) == ["Scooped up 5 shrimp."]

  // The other four are taken out too, or they might be flushed and hide in the patch.
  world.habitat.ledger.scoop(crevices[2])
  run_for(edit world, 11)
  later = copy world
  expect world.scoop(tap) == 0 and world == later and world.logbook.marks() == [0]
}

// Mora signals a crevice that has three shrimp, and her octopus is on its way there. There's no
// other to get there first.
fn stage_robbery() -> (World, Vec2) {
  var world = stage()
  world.parties.truncate(1)
  crevice = crevice_beyond(world, host_of(world).body.at, 6)
  stock(edit world, crevice, 3)
  signal(edit world, mora, crevice)
  run_for(edit world, 1)
  expect host_of(world).activity == :traveling(crevice)
  at = copy world.habitat.reef.crevices[crevice]
  (world, at)
}

// The octopus follows Mora until its pounce lands. This returns the diary's line for that.
fn follow_mora(edit world: World) -> Text? {
  run_until(edit world, now => {
    expect host_of(now).leader?.fish == mora
    landing_in(now) is not none
  })

  diary_line(try landing_in(world), world.parties[0])
}

test "a scout whose shrimp are scooped goes on signaling, and turns out wrong" {
  var (world, at) = stage_robbery()

  // It's the same if the pounce has begun, so long as it hasn't landed.
  if each(false, true) {
    run_until(edit world, now => host_of(now).activity is :pouncing(_))
  }

  expect world.scoop(at) == 3
  expect follow_mora(edit world) == "Mora was wrong: nothing there."
  expect host_of(world).memory.of(mora) == Acquaintance { record: 44 }
  lines: [Line; 2] = [:led(:goatfish), :helped(:goatfish)]
  expect lines.map(line => world.logbook.current.count(line)) == [1, 0]
}

test "a scout is right after all if shrimp are hidden in its scooped crevice in time" {
  var (world, at) = stage_robbery()
  expect world.scoop(at) == 3
  world.hide_shrimp(at)
  expect follow_mora(edit world) == "Mora was right: 4 shrimp flushed."
  expect host_of(world).memory.of(mora) == Acquaintance { record: 78, helped: 4 }
}

test "the scoop leaves fleeing shrimp to be eaten, or to hide again" {
  var (world, at) = stage_robbery()
  _ = follow_mora(edit world)
  before = copy world
  expect world.parties[0].runaways.count(one => one.body.distance_to(at) < 1) == 3
  expect world.scoop(at) == 0 and world == before
  run_until(edit world, now => now.parties[0].runaways.is_empty())
  expect world.habitat.ledger.eaten + world.habitat.ledger.escaped == 3
}

test "shrimp that are hidden and scooped in one pause share a mark, and are gone for good" {
  var world = stage()
  (tap, _) = place_among(world.habitat.reef, [1, 2, 2.5])
  world.hide_shrimp(tap)
  expect shrimps.vanishing(world.habitat).size == 12
  expect world.scoop(tap) == 12 and shrimps.vanishing(world.habitat).is_empty()
  for species in Species.all { world.put_back(species) }
  expect world.habitat.ledger.hidden.sum() == 0
  expect stories_in(world) == ["Hid 12 shrimp. Scooped up 12 shrimp."]
}

test "shrimp on their way to a crevice outside the patch are neither scooped nor left undrawn" {
  var world = stage()
  (tap, crevices) = place_among(world.habitat.reef, [3.1])
  world.hide_shrimp(copy world.habitat.reef.crevices[crevices[0]])
  taken = world.scoop(tap)
  expect world.habitat.ledger.hidden[crevices[0]] == 4
  expect shrimps.vanishing(world.habitat).size == 12 - taken
}

test "new shrimp drift into a reef that has been scooped bare" {
  var world = small_world(1)
  for at in copy world.habitat.reef.crevices { _ = world.scoop(at) }
  expect world.habitat.ledger.hidden.sum() == 0
  run_for(edit world, 10)
  expect world.habitat.ledger.hidden.sum() > 10
}

// ## The logbook

fn changes_in(world: World) -> List<(Change, Int)> {
  world.logbook.current.changes.map((change, count) => (change, count))
}

test "the viewer's changes share their span's mark, and one that changes nothing leaves none" {
  var world = World.opening()
  expect world.logbook.finished.size == 2
  expect world.logbook.finished.all(span => span.changes.is_empty())
  expect world.net(:around(vec2(900, 0))) == 0
  world.put_back(:sergeant)
  expect changes_in(world).is_empty()

  _ = world.net(:all_of(:sergeant))
  world.hide_shrimp(vec2(0, 0))
  world.put_back(:sergeant)
  while world.release(:wrasse, vec2(0, 0)) {}
  expect changes_in(world) == [
    (:netted(:sergeant), 188), (:hid_shrimp, 12), (:put_back(:sergeant), 188),
    (:added(:wrasse), 1206),
  ]

  run_for(edit world, 10)
  expect not world.release(:wrasse, vec2(0, 0)) and changes_in(world).is_empty()
  expect world.logbook.finished[2].changes.size == 4
}

// ## Choosing a party to watch

test "on the opening reef, a tap on an octopus's mantle picks it, though another's fish is nearer" {
  world = World.opening()
  for name in [
    "Polly the Stern",
    "Rufus the Curious",
    "Ondine the Quick",
    "Ottilie the Bold",
    "Ottilie the Watchful",
  ] {
    body = world.parties.first_where(
      party => names.of_octopus(party.octopus.id) == name
    )?.octopus.body else panic("the reef has that octopus")
    expect names.of_octopus(world.party_picked_at(body.at + body.facing * 0.5)) == name
  }
}

test "a tap on a fish picks another party's octopus if that's within a meter, and else its own" {
  (meters, picked): (F32, Int) = each((0.9, 1), (1.0, 1), (1.1, 0))
  var world = stage()
  world.parties[1].octopus.body.at = vec2(0, 200)
  seat(edit world, mora, vec2(meters, 200), :idle)
  expect world.party_picked_at(vec2(meters, 200)) == picked
}

test "a tap between two octopuses picks the nearer, even if the other's fish is right under it" {
  var world = stage()
  tap = vec2(0, 200)
  world.parties[0].octopus.body.at = tap + vec2(0.7, 0)
  world.parties[1].octopus.body.at = tap - vec2(0, 0.4)
  seat(edit world, mora, tap, :idle)
  expect world.party_picked_at(tap) == 1
}

test "a tap that's over a meter from every octopus picks the party of the nearest animal in one" {
  var world = small_world(1), by_fish = 0
  run_for(edit world, 20)
  for _ in 0..2000 {
    tap = vec2(world.habitat.dice.between(-40, 40), world.habitat.dice.between(-30, 30))
    octopuses =
      world.parties.map(party => ((party.octopus.body.at - tap).length(), party.octopus.id))
    fish = world.parties.flat_map(
      party => party.companions.map(one => ((one.body.at - tap).length(), party.octopus.id))
    )
    if octopuses.any(one => one.0 <= 1) { continue }
    expect world.party_picked_at(tap) == (octopuses + fish).min()?.1
    if world.party_picked_at(tap) != octopuses.min()?.1 { by_fish += 1 }
  }

  expect by_fish > 100
}
