import math { tau }
import shading { direction, vec2 }
import ../page/findings { Findings }
import ../page/names
import ../page/report { PartyReport, diary_line }
import ../picture/shrimps
import ../rules/memory { Acquaintance }
import ./audits { Accounts, Fates, Following, Roll, step_for_news }
import ./habitat { Happening }
import ./logbook { Change, Line }
import ./reef { small_radius }
import ./running { Running, world_tick }
import ./scenes { Scene, body_at, mora, zish }

fn small_world(seed: u32) -> World { World.stocked(Reef(small_radius), seed) }

// A world that has the scene's party, as party 0, and a lone octopus at each of the `rivals`. No
// shrimp drift into it.
pub fn world_of(scene: Scene, rivals: List<Vec2> = []) -> World {
  var parties: List<Party> = [scene.party]
  parties[0].octopus.id = 0
  for at in rivals {
    parties.push(Party { octopus: Octopus { id: parties.size, body: body_at(at) } })
  }

  var world = World { habitat: Habitat { ..scene.habitat, larvae_due: -1e6 }, parties }

  // Ids are given out in order, so those that the scene doesn't use go to groupers far out at sea.
  in_scene = Map.of(
    scene.party.companions + scene.strays.map(stray => stray.fish),
    fish => (fish.id, fish.species),
  )
  for id in 0..=mora { world.add_fish(in_scene.get(id) else :grouper, vec2(900, 0)) }
  world.strays.retain(stray => not in_scene.has(stray.fish.id))
  world.strays.extend(scene.strays)
  world
}

test "on a small reef, each flushed shrimp is eaten once or hides again, within ten seconds" {
  var world = small_world(each(1, 2, 3)), fates = Fates()
  for _ in 0..2700 {
    news = step_for_news(edit world, world_tick)
    fates.audit(world, news)
  }

  books = world.habitat.ledger
  expect fates.longest_flight < 10
  expect books.eaten > 20 and books.escaped > 20
}

test "until it pounces, an octopus is always heading for the best of the signals" {
  var world = small_world(each(1, 2)), following = Following()
  for _ in 0..2700 {
    world.step(world_tick)
    following.audit(world)
  }

  expect following.real_choices > 500 and following.ties > 20
}

test "octopuses learn that goatfish are more often right than wrasses" {
  var world = small_world(1)
  world.run_for(180)
  expect mean_record(world, :goatfish) > mean_record(world, :wrasse) + 10
}

fn mean_record(world: World, species: Species) -> Int {
  records = world.parties.flat_map(
    party => party.companions
      .filter(fish => fish.species == species)
      .map(fish => party.octopus.memory.of(fish.id).record)
  )
  records.sum() / records.size
}

// This takes the whole reef, since a small one can lie under a single cloud of larvae.
test "most pounces that follow a signal find shrimp, and most blind ones don't" {
  set_time_limit(2m)
  var world = World.stocked(Reef(full_radius), 1), led = List<Bool>(), blind = List<Bool>()
  for _ in 0..1800 {
    for event in step_for_news(edit world, world_tick) {
      :pounced(_, leader, flushed, _) = event.what else continue
      if leader is none { blind.push(flushed > 0) } else { led.push(flushed > 0) }
    }
  }

  expect led.count(found => found) > led.size * 6 / 10
  expect blind.count(found => found) < blind.size * 4 / 10
}

test "fish change parties, and none is lost or doubled on the way" {
  var world = small_world(1)
  world.run_for(10)
  founders = world.parties.map(party => party.companions.map(fish => fish.id))
  world.run_for(120)
  now = world.parties.map(party => party.companions.map(fish => fish.id))
  expect List.filled_by(now.size, id => now[id] != founders[id]).count(changed => changed)
    > now.size / 2

  everyone = now.flat_map(ids => ids) + world.strays.map(stray => stray.fish.id)
  expect everyone.sorted() == List.filled_by(world.fish_count, id => id)
}

test "a fish that's punched, or leaves, joins another party before it comes back" {
  var world = small_world(each(1, 2)), roll = Roll()
  for _ in 0..5400 {
    world.step(world_tick)
    roll.audit(world)
  }

  expect roll.moves > 100 and world.parties.sum(party => party.punches) > 20
}

// The test counts the flushes for itself, and doesn't look at any party's luck.
test "a fish that passes over the nearest octopus mostly does so for one that has flushed more lately" {
  var world = small_world(each(1, 2, 3)), flushes = List<Flush>(), for_more = 0, for_fewer = 0
  world.run_for(300)
  for _ in 0..9000 {
    for event in step_for_news(edit world, world_tick) {
      :pounced(host, _, count, _) = event.what else continue
      flushes.push(Flush { host, count, time: event.time })
    }

    flushes.retain(flush => flush.time > world.habitat.time - 25)
    for stray in world.strays {
      chosen = stray.bound_for else continue
      nearest = world.parties
        .filter(party => party.octopus.id != stray.shunned)
        .min_by(party => party.octopus.body.distance_to(stray.fish.body.at))?.octopus.id
      lead = flushed_by(chosen, flushes) - flushed_by(nearest, flushes)
      if lead > 0 { for_more += 1 } else if lead < 0 { for_fewer += 1 }
    }
  }

  expect for_more > for_fewer * 3 > 0
}

data Flush { host: Int, count: Int, time: F64 }

fn flushed_by(host: Int?, flushes: [Flush]) -> Int {
  flushes.sum(flush => if flush.host == host { flush.count } else { 0 })
}

// A reef where each octopus starts with these companions.
fn world_with(party: [Species]) -> World {
  var world = World(Reef(small_radius), 1)
  for at in world.parties.map(other => other.octopus.body.at) {
    for species in party { world.add_fish(species, at) }
  }

  world
}

fn percent_escaped(party: [Species]) -> Int {
  var world = world_with(party)
  world.run_for(120)
  world.habitat.ledger.escaped * 100 / world.habitat.ledger.flushed
}

test "fewer shrimp get away when groupers block the exits" {
  expect percent_escaped([:goatfish, :grouper, :grouper]) < percent_escaped([:goatfish]) - 10
}

test "sergeants eat, but never help" {
  var world = world_with([:sergeant, :sergeant])
  world.run_for(60)
  known = world.parties.flat_map(
    party => List.filled_by(world.fish_count, id => party.octopus.memory.of(id))
  )
  expect known.sum(fish => fish.taken) > 20 and known.all(fish => fish.helped == 0)
}

test "an octopus remembers just what happened, and punches only a fish that took more than it found" {
  var world = small_world(each(1, 2, 3)), accounts = Accounts()
  for _ in 0..5400 {
    news = step_for_news(edit world, world_tick)
    accounts.audit(world, news)
  }

  accounts.audit_every_pair(world)
  expect accounts.punches > 20 and accounts.blocks > 20
}

// This is no rule, since on a larger or a busier reef some do. It notices if punches grow rare.
test "on two small reefs with no viewer, no freeloader stays in a party for a whole minute" {
  var world = small_world(each(1, 2)), freeloading_since = Map<(Int, Int), Int>()
  for second in 0..240 {
    world.run_for(1)
    var now = Map<(Int, Int), Int>()
    for host, party in world.parties {
      for fish in party.companions {
        if not party.octopus.memory.of(fish.id).is_freeloader() { continue }
        now[(host, fish.id)] = freeloading_since.get((host, fish.id)) else second
      }
    }

    expect now.all((_, since) => second - since < 60)
    freeloading_since = now
  }
}

test "no octopus gets stuck, even with the longest steps" {
  var world = small_world(each(1, 2, 3))
  var last_pounce = List.filled(world.parties.size, 0.0)
  for _ in 0..6000 {
    world.step(longest_step)
    for id, party in world.parties {
      if party.octopus.activity is :pouncing(_) { last_pounce[id] = world.habitat.time }
      expect world.habitat.time - last_pounce[id] < 45
      expect party.runaways.all(runaway => runaway.age < 10)
    }
  }
}

test "a track names the fish that was leading when each footprint was made" {
  var world = small_world(1), guides = Set<Species?>()
  for _ in 0..1800 {
    leaders = world.parties.map(party => party.octopus.leader?.fish)
    world.step(world_tick)
    for id, party in world.parties {
      print = party.track.prints.last() else continue
      if print.time != world.habitat.time { continue }
      expect print.guide?.fish == leaders[id]
      guides.add(print.guide?.species)
    }
  }

  expect guides.size == 3 and guides.has(none) and guides.has(:goatfish) and guides.has(:wrasse)
}

test "shrimp that the viewer hides go to the nearest crevices, and are soon found" {
  var world = small_world(1)
  (place, before) = (vec2(3, -2), copy world.habitat.ledger.hidden)
  nearest = world.habitat.reef.nearest_crevices(place, 3)
  world.hide_shrimp(place)
  for crevice, count in world.habitat.ledger.hidden {
    expect count == before[crevice] + (if nearest.has(crevice) { 4 } else { 0 })
  }

  var is_found = false
  for _ in 0..900 {
    for event in step_for_news(edit world, world_tick) {
      is_there = nearest.any(crevice => world.habitat.reef.crevices[crevice] == event.to)
      if is_there and event.what is :pounced(_, some(_), flushed, _) and flushed >= 4 {
        is_found = true
      }
    }
  }

  expect is_found
}

test "fish that are let go far out at sea find their way to a party" {
  var world = World(Reef(small_radius), 1)
  expect world.release(each(Species.all), vec2(70, 60))
  var has_joined = false
  for _ in 0..90 {
    world.run_for(1)
    if world.strays.is_empty() { has_joined = true }
  }

  expect has_joined
}

// The most fish that any party has in this many seconds.
fn largest_party(edit world: World, seconds: Int) -> Int {
  var largest = 0
  for _ in 0..seconds * 20 {
    world.step(longest_step)
    for party in world.parties { largest = max(largest, party.companions.size) }
  }

  largest
}

test "fish that are let go in one spot, in a pause, don't all join one party" {
  set_time_limit(2m)
  var world = World.stocked(Reef(full_radius), 1)
  while world.release(:sergeant, vec2(3, 3)) {}
  expect 10 < largest_party(edit world, 15) < 50

  // Nor do they roam the reef as one shoal that no party can hold.
  world.run_for(25)
  expect world.strays.size < 300
}

type Shoals = Int where 1 <= it <= 100
type Releases = List<(Species, Shoals)> where 1 <= it.size <= 3

test "wherever fish are let go, no party gets far more than its share of them" (
  releases: Releases,
  x: i8,
  y: i8,
  seed: u32,
) {
  set_time_limit(3m)
  var world = small_world(seed)
  for (species, shoals) in releases {
    for _ in 0..shoals { expect world.release(species, vec2(F32(x), F32(y)) * 0.2) }
  }

  expect largest_party(edit world, 10) < world.fish_count / world.parties.size + 50
}

test "a full reef takes no more fish" {
  var world = small_world(1)
  while world.release(:sergeant, vec2(0, 0)) {}
  expect 1998 <= world.fish_count <= 2000 and world.strays.size == world.fish_count
}

test "a blocker that gets no meal leaves, however busy its party is" {
  var world = small_world(1)
  for _ in 0..180 {
    world.run_for(1)
    expect world.parties.all(
      party => party.companions.all(fish => fish.species is not :grouper or fish.patience > 0)
    )
  }
}

test "new shrimp keep drifting in, so the hunting never runs out" {
  var world = small_world(1)
  world.run_for(300)
  before = copy world.habitat.ledger
  world.run_for(60)
  after = world.habitat.ledger
  expect after.arrived > before.arrived + 50 and after.eaten > before.eaten + 50
}

test "the opening reef, left alone until 5:00, comes to known figures" {
  set_time_limit(4m)
  var world = World.opening()
  for _ in 0..5600 { world.step(0.05) }
  books = world.habitat.ledger
  expect (books.flushed, books.eaten, books.escaped, books.fleeing.size) == (13642, 9754, 3832, 56)
  expect books.hidden.sum() == 1319 and world.parties.sum(party => party.punches) == 1861
}

// These figures were taken before there was a net or a logbook. A change to the animals' rules will
// move them, but nothing else should.
test "a reef where nothing is netted plays out as it always has" {
  var world = small_world(1)
  world.run_for(60)
  world.hide_shrimp(vec2(3, -2))
  expect world.release(:wrasse, vec2(3, -2))
  world.run_for(120)
  (books, punches) = (world.habitat.ledger, world.parties.sum(party => party.punches))
  seating = world.parties.sum(party => party.companions.sum(fish => fish.id * party.octopus.id))
  expect (books.arrived, books.eaten, books.escaped, punches, seating)
    == (807, 633, 246, 103, 19126)
}

// These were taken before there was a scoop, with each of the other tools in use.
test "a reef where nothing is scooped plays out as it always has" {
  var world = small_world(2)
  world.run_for(30)
  world.hide_shrimp(vec2(3, -2))
  expect world.release(:goatfish, vec2(3, -2)) and world.net(:all_of(:sergeant)) > 0
  world.run_for(30)
  expect world.net(:around(copy world.parties[0].octopus.body.at)) > 0
  world.put_back(:sergeant)
  world.run_for(120)
  (books, punches) = (world.habitat.ledger, world.parties.sum(party => party.punches))
  seating = world.parties.sum(party => party.companions.sum(fish => fish.id * party.octopus.id))
  expect (books.arrived, books.eaten, books.escaped, punches, seating) == (776, 596, 308, 85, 18484)
}

// ## The net and the bucket

fn host_of(world: World) -> read Octopus { world.parties[0].octopus }

fn ids_of(strays: [Stray]) -> List<FishId> { strays.map(stray => stray.fish.id).sorted() }

test "the net lifts strays and companions within three meters, and no others" {
  var scene = Scene()
  tap = vec2(1, 2)
  scene.add_stray(0, :sergeant, tap + vec2(2.9, 0))
  scene.add_fish(1, :sergeant, tap - vec2(2.9, 0), :idle)
  scene.add_stray(2, :grouper, tap + vec2(0, 3.1))
  scene.add_fish(3, :grouper, tap + vec2(2.2, 2.2), :idle)
  var world = world_of(scene)
  expect world.net(:around(tap)) == 2 and ids_of(world.bucket) == [0, 1]
  expect world.parties[0].companions.map(fish => fish.id) == [3]
  expect ids_of(world.strays).has(2) and not ids_of(world.strays).has(0)

  before = copy world
  expect world.net(:around(tap)) == 0 and world == before
}

test "an octopus whose leader is netted turns at once to the best signal that's left" {
  var scene = Scene.without_shrimp()
  (near, far) = (scene.empty_crevice(5), scene.empty_crevice(14))
  scene.mora_signals_at(far)
  scene.signal_at(zish, near)
  scene.add_fish(2, :grouper, Vec2.zero(), :idle)
  var world = world_of(scene)
  world.run_for(2)
  expect PartyReport.of(world.parties[0]).doing == "Following Mora the goatfish"

  expect world.net(:around(copy world.parties[0].companions[0].body.at)) == 1
  shown = PartyReport.of(world.parties[0])
  expect shown.doing == "Following Zish the wrasse" and host_of(world).target() == near
  expect shown.shares.any(share => share.name == "Mora" and share.species == Species.goatfish)
  expect world.parties[0].companions[1].errand is :guarding(crevice, _) and crevice == near

  expect world.net(:all_of(:wrasse)) == 1
  expect host_of(world).leader is none and host_of(world).activity is :resting
  world.run_for(20)
  expect [mora, zish].map(id => host_of(world).memory.of(id).record) == [67, 50]
}

fn landing_in(world: World) -> Happening? {
  world.habitat.news.first_where(event => event.what is :pounced(0, _, _, _))?.what
}

test "a pounce that has begun lands as usual, and credits finders that have been netted" {
  var scene = Scene.without_shrimp()
  crevice = scene.stock_crevice(3, 3)
  scene.mora_signals_at(crevice)
  scene.signal_at(zish, crevice)
  var world = world_of(scene)
  world.run_until(now => host_of(now).activity is :pouncing(_))
  expect world.net(:around(copy world.habitat.reef.crevices[crevice])) == 2

  // It makes no difference if they're back before it lands.
  if each(false, true) {
    for species in Species.all { world.put_back(species) }
  }

  world.run_until(now => landing_in(now) is not none)
  expect host_of(world).memory.of(mora) == Acquaintance { record: 78, helped: 3 }
  expect host_of(world).memory.of(zish) == Acquaintance { record: 50, helped: 3 }
  expect diary_line(landing_in(world) else panic("it has landed"), world.parties[0])
    == "Mora was right: 3 shrimp flushed. Zish signaled there too."
  lines: [Line; 4] = [:led(:goatfish), :helped(:goatfish), :led(:wrasse), :helped(:wrasse)]
  expect lines.map(line => world.logbook.current.count(line)) == [1, 3, 0, 3]
}

// Sergeant 0 has taken two shrimp, and its octopus has just begun to swing at it.
fn with_a_swing_begun() -> Scene {
  var scene = Scene.without_shrimp()
  scene.add_fish(0, :sergeant, vec2(1, 1), :idle)
  for _ in 0..2 { scene.party.octopus.memory.note_meal(0) }
  scene.party.temper.anger = 20
  scene.step()
  expect scene.party.temper.swing?.fish == 0
  scene
}

test "a swing at a netted fish misses, but the fish still owes when it's put back" {
  var world = world_of(with_a_swing_begun(), rivals: [vec2(-15, 0)])
  expect world.net(:around(copy host_of(world).body.at)) == 1

  // It may be back in the party before the blow is due.
  world.run_for(each(0, 1))
  world.put_back(:sergeant)
  world.take_step()
  expect PartyReport.of(world.parties[0]).companions.map(fish => fish.taken) == [2]
  world.run_until(now => now.parties[0].temper.swing is none)
  expect world.parties[0].punches == 0 and host_of(world).memory.of(0).punches == 0
  expect world.logbook.current.count(:punched(:sergeant)) == 0

  world.run_until(now => now.parties[0].punches == 1)
  expect host_of(world).memory.of(0) == Acquaintance { taken: 2, punches: 1 }
}

test "a swing still lands if it's another fish that's netted" {
  var scene = with_a_swing_begun()
  scene.add_fish(2, :grouper, vec2(-1, -1), :idle)
  var world = world_of(scene)
  expect world.net(:all_of(:grouper)) > 0
  world.run_for(1)
  expect world.parties[0].punches == 1
}

test "a fish that's netted as it tumbles from a punch still shuns that octopus" {
  var world = world_of(with_a_swing_begun(), rivals: [vec2(-15, 0)])
  world.run_until(now => now.parties[0].punches == 1)
  expect world.net(:around(copy host_of(world).body.at)) == 1
  world.put_back(:sergeant)

  returned = copy world.strays.last() else panic("it's back")
  expect returned.fish.body.distance_to(host_of(world).body.at) < 2.5
  world.run_until(now => not ids_of(now.strays).has(0))
  expect world.parties.find_where(party => party.companions.any(fish => fish.id == 0)) is some(host)
    and host != 0
}

// Each sergeant on the reef, with its place.
fn sergeants_in(world: World) -> List<(FishId, Vec2)> {
  everyone = world.parties.flat_map(party => party.companions) + world.strays.map(one => one.fish)
  everyone
    .filter(fish => fish.species is :sergeant)
    .map(fish => (fish.id, fish.body.at))
    .sorted_by(one => one.0)
}

test "the sergeants can be taken out, and come back to the same places however long they wait" {
  var world = World.opening()
  before = sergeants_in(world)
  expect world.net(:all_of(:sergeant)) == 188 and sergeants_in(world).is_empty()
  expect world.net(:all_of(:wrasse)) == 229
  world.run_for(each(0, 5))
  world.put_back(:sergeant)
  expect sergeants_in(world) == before and world.bucket.size == 229 and world.fish_count == 792
}

test "fish in the bucket count toward the limit, and can always be put back" {
  var world = World.opening()
  while world.release(:goatfish, vec2(0, 0)) {}
  expect world.fish_count == 1998 and world.net(:all_of(:sergeant)) == 188
  expect not world.release(:goatfish, vec2(0, 0))
  world.put_back(:sergeant)
  expect sergeants_in(world).size == 188 and world.bucket.is_empty()
}

// ## The scoop

fn stories_in(world: World) -> List<Text> { Findings.of(world, none).marks.map(mark => mark.story) }

// A place that has crevices at each of these distances, to within two centimeters.
fn place_among(reef: Reef, distances: [F32]) -> (Vec2, List<Int>) {
  for middle in reef.crevices {
    for turn in 0..200 {
      at = middle + direction(F32(turn) / 200 * tau) * distances[0]
      found = distances.filter_map(
        meters => reef.crevices.find_where(other => ((other - at).length() - meters).abs() < 0.02)
      )
      if found.size == distances.size { return (at, found) }
    }
  }

  panic("the reef has such a place")
}

test "the scoop empties the crevices within three meters, and marks the logbook if it took any" {
  var scene = Scene.without_shrimp()
  (tap, crevices) = place_among(scene.habitat.reef, [1, 2.9, 3.1])
  for index, crevice in crevices { scene.stock(crevice, index + 2) }
  scene.add_fish(mora, :goatfish, tap, :idle)
  scene.add_stray(zish, :wrasse, tap)
  var world = world_of(scene)
  before = copy world
  var netted = copy world
  expect netted.net(:around(tap)) == 2 and netted.habitat == before.habitat

  expect world.scoop(tap) == 5
  books = copy world.habitat.ledger
  expect crevices.map(crevice => books.hidden[crevice]) == [0, 0, 4]
  expect (books.hidden.sum(), books.eaten, books.escaped) == (4, 0, 0)
  expect world.parties == before.parties and world.strays == before.strays

  expect world.scoop(tap) == 0 and stories_in(world) == ["Scooped up 5 shrimp."]

  // The other four are taken out too, or they might be flushed and hide in the patch.
  expect world.scoop(scene.habitat.reef.crevices[crevices[2]]) == 4
  world.run_for(11)
  later = copy world
  expect world.scoop(tap) == 0 and world == later and world.logbook.marks() == [0]
}

// Mora signals a crevice that has three shrimp, and her octopus is on its way there.
fn ready_to_rob() -> (World, Vec2) {
  var scene = Scene.without_shrimp()
  crevice = scene.stock_crevice(6, 3)
  scene.mora_signals_at(crevice)
  var world = world_of(scene)
  world.run_for(1)
  expect host_of(world).activity == :traveling(crevice)
  at = copy world.habitat.reef.crevices[crevice]
  (world, at)
}

// The octopus follows Mora until its pounce lands. This returns the diary's line for that.
fn follow_mora(edit world: World) -> Text? {
  world.run_until(now => {
    expect host_of(now).leader?.fish == mora
    landing_in(now) is not none
  })

  diary_line(try landing_in(world), world.parties[0])
}

test "a scout whose shrimp are scooped goes on signaling, and turns out wrong" {
  var (world, at) = ready_to_rob()

  // It's the same if the pounce has begun, so long as it hasn't landed.
  if each(false, true) {
    world.run_until(now => host_of(now).activity is :pouncing(_))
  }

  expect world.scoop(at) == 3
  expect follow_mora(edit world) == "Mora was wrong: nothing there."
  expect host_of(world).memory.of(mora) == Acquaintance { record: 44 }
  lines: [Line; 2] = [:led(:goatfish), :helped(:goatfish)]
  expect lines.map(line => world.logbook.current.count(line)) == [1, 0]
}

test "a scout is right after all if shrimp are hidden in its scooped crevice in time" {
  var (world, at) = ready_to_rob()
  expect world.scoop(at) == 3
  world.hide_shrimp(at)
  expect follow_mora(edit world) == "Mora was right: 4 shrimp flushed."
  expect host_of(world).memory.of(mora) == Acquaintance { record: 78, helped: 4 }
}

test "the scoop leaves fleeing shrimp to be eaten, or to hide again" {
  var (world, at) = ready_to_rob()
  _ = follow_mora(edit world)
  before = copy world
  expect world.parties[0].runaways.count(one => one.body.distance_to(at) < 1) == 3
  expect world.scoop(at) == 0 and world == before
  world.run_until(now => now.parties[0].runaways.is_empty())
  expect world.habitat.ledger.eaten + world.habitat.ledger.escaped == 3
}

test "shrimp that are hidden and scooped in one pause share a mark, and are gone for good" {
  var world = world_of(Scene.without_shrimp())
  (tap, _) = place_among(world.habitat.reef, [1, 2, 2.5])
  world.hide_shrimp(tap)
  expect shrimps.vanishing(world.habitat).size == 12
  expect world.scoop(tap) == 12 and shrimps.vanishing(world.habitat).is_empty()
  for species in Species.all { world.put_back(species) }
  expect world.habitat.ledger.hidden.sum() == 0
  expect stories_in(world) == ["Hid 12 shrimp. Scooped up 12 shrimp."]
}

test "shrimp on their way to a crevice outside the patch are neither scooped nor left undrawn" {
  var world = world_of(Scene.without_shrimp())
  (tap, crevices) = place_among(world.habitat.reef, [3.1])
  world.hide_shrimp(copy world.habitat.reef.crevices[crevices[0]])
  taken = world.scoop(tap)
  expect world.habitat.ledger.hidden[crevices[0]] == 4
  expect shrimps.vanishing(world.habitat).size == 12 - taken
}

test "new shrimp drift into a reef that has been scooped bare" {
  var world = small_world(1)
  for at in copy world.habitat.reef.crevices { _ = world.scoop(at) }
  expect world.habitat.ledger.hidden.sum() == 0
  world.run_for(10)
  expect world.habitat.ledger.hidden.sum() > 10
}

// ## The logbook

fn changes_in(world: World) -> List<(Change, Int)> {
  world.logbook.current.changes.map((change, count) => (change, count))
}

test "the viewer's changes share their span's mark, and one that changes nothing leaves none" {
  var world = World.opening()
  expect world.logbook.finished.size == 2
  expect world.logbook.finished.all(span => span.changes.is_empty())
  expect world.net(:around(vec2(900, 0))) == 0
  world.put_back(:sergeant)
  expect changes_in(world).is_empty()

  _ = world.net(:all_of(:sergeant))
  world.hide_shrimp(vec2(0, 0))
  world.put_back(:sergeant)
  while world.release(:wrasse, vec2(0, 0)) {}
  expect changes_in(world) == [
    (:netted(:sergeant), 188), (:hid_shrimp, 12), (:put_back(:sergeant), 188),
    (:added(:wrasse), 1206),
  ]

  world.run_for(10)
  expect not world.release(:wrasse, vec2(0, 0)) and changes_in(world).is_empty()
  expect world.logbook.finished[2].changes.size == 4
}

// ## Choosing a party to watch

test "on the opening reef, a tap on an octopus's mantle picks it, though another's fish is nearer" {
  world = World.opening()
  for name in [
    "Polly the Stern",
    "Rufus the Curious",
    "Ondine the Quick",
    "Ottilie the Bold",
    "Ottilie the Watchful",
  ] {
    body = world.parties.first_where(
      party => names.of_octopus(party.octopus.id) == name
    )?.octopus.body else panic("the reef has that octopus")
    expect names.of_octopus(world.party_picked_at(body.at + body.facing * 0.5)) == name
  }
}

test "a tap on a fish picks another party's octopus if that's within a meter, and else its own" {
  (meters, picked): (F32, Int) = each((0.9, 1), (1.0, 1), (1.1, 0))
  var scene = Scene()
  scene.add_fish(mora, :goatfish, vec2(meters, 200), :idle)
  world = world_of(scene, rivals: [vec2(0, 200)])
  expect world.party_picked_at(vec2(meters, 200)) == picked
}

test "a tap between two octopuses picks the nearer, even if the other's fish is right under it" {
  var scene = Scene()
  tap = vec2(-0.7, 0)
  scene.add_fish(mora, :goatfish, tap, :idle)
  world = world_of(scene, rivals: [tap - vec2(0, 0.4)])
  expect world.party_picked_at(tap) == 1
}

test "a tap that's over a meter from every octopus picks the party of the nearest animal in one" {
  var world = small_world(1), by_fish = 0
  world.run_for(20)
  for _ in 0..2000 {
    tap = vec2(world.habitat.dice.between(-40, 40), world.habitat.dice.between(-30, 30))
    octopuses =
      world.parties.map(party => ((party.octopus.body.at - tap).length(), party.octopus.id))
    fish = world.parties.flat_map(
      party => party.companions.map(one => ((one.body.at - tap).length(), party.octopus.id))
    )
    if octopuses.any(one => one.0 <= 1) { continue }
    expect world.party_picked_at(tap) == (octopuses + fish).min()?.1
    if world.party_picked_at(tap) != octopuses.min()?.1 { by_fish += 1 }
  }

  expect by_fish > 100
}
