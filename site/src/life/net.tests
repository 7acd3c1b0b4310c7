// The net and the bucket.
import shading { vec2 }
import ../page/report { PartyReport, diary_line }
import ../rules/memory { Acquaintance, FishId }
import ./logbook { Line }
import ./running { Running }
import ./scenes { Scene, mora, zish }
import ./stray { Stray }
import ./world { World, host_of, landing_in, world_of }

fn ids_of(strays: [Stray]) -> List<FishId> { strays.map(stray => stray.fish.id).sorted() }

test "the net lifts strays and companions within three meters, and no others" {
  var scene = Scene()
  tap = vec2(1, 2)
  scene.add_stray(0, :sergeant, tap + vec2(2.9, 0))
  scene.add_fish(1, :sergeant, tap - vec2(2.9, 0), :idle)
  scene.add_stray(2, :grouper, tap + vec2(0, 3.1))
  scene.add_fish(3, :grouper, tap + vec2(2.2, 2.2), :idle)
  var world = world_of(scene)
  expect world.net(:around(tap)) == 2 and ids_of(world.bucket) == [0, 1]
  expect world.parties[0].companions.map(fish => fish.id) == [3]
  expect ids_of(world.strays).has(2) and not ids_of(world.strays).has(0)

  before = copy world
  expect world.net(:around(tap)) == 0 and world == before
}

test "an octopus whose leader is netted turns at once to the best signal that's left" {
  var scene = Scene.without_shrimp()
  (near, far) = (scene.empty_crevice(5), scene.empty_crevice(14))
  scene.mora_signals_at(far)
  scene.signal_at(zish, near)
  scene.add_fish(2, :grouper, Vec2.zero(), :idle)
  var world = world_of(scene)
  world.run_for(2)
  expect PartyReport.of(world.parties[0]).doing == "Following Mora the goatfish"

  expect world.net(:around(copy world.parties[0].companions[0].body.at)) == 1
  shown = PartyReport.of(world.parties[0])
  expect shown.doing == "Following Zish the wrasse" and host_of(world).target() == near
  expect shown.shares.any(share => share.name == "Mora" and share.species == Species.goatfish)
  expect world.parties[0].companions[1].errand is :guarding(crevice, _) and crevice == near

  expect world.net(:all_of(:wrasse)) == 1
  expect host_of(world).leader is none and host_of(world).activity is :resting
  world.run_for(20)
  expect [mora, zish].map(id => host_of(world).memory.of(id).record) == [67, 50]
}

test "a pounce that has begun lands as usual, and credits finders that have been netted" {
  var scene = Scene.without_shrimp()
  crevice = scene.stock_crevice(3, 3)
  scene.mora_signals_at(crevice)
  scene.signal_at(zish, crevice)
  var world = world_of(scene)
  world.run_until(now => host_of(now).activity is :pouncing(_))
  expect world.net(:around(copy world.habitat.reef.crevices[crevice])) == 2

  // It makes no difference if they're back before it lands.
  if each(false, true) {
    for species in Species.all { world.put_back(species) }
  }

  world.run_until(now => landing_in(now) is not none)
  expect host_of(world).memory.of(mora) == Acquaintance { record: 78, helped: 3 }
  expect host_of(world).memory.of(zish) == Acquaintance { record: 50, helped: 3 }
  expect diary_line(landing_in(world) else panic("it has landed"), world.parties[0])
    == "Mora was right: 3 shrimp flushed. Zish signaled there too."
  lines: [Line; 4] = [:led(:goatfish), :helped(:goatfish), :led(:wrasse), :helped(:wrasse)]
  expect lines.map(line => world.logbook.current.count(line)) == [1, 3, 0, 3]
}

// Sergeant 0 has taken two shrimp, and its octopus has just begun to swing at it.
fn with_a_swing_begun() -> Scene {
  var scene = Scene.without_shrimp()
  scene.add_fish(0, :sergeant, vec2(1, 1), :idle)
  for _ in 0..2 { scene.party.octopus.memory.note_meal(0) }
  scene.party.temper.anger = 20
  scene.step()
  expect scene.party.temper.swing?.fish == 0
  scene
}

test "a swing at a netted fish misses, but the fish still owes when it's put back" {
  var world = world_of(with_a_swing_begun(), rivals: [vec2(-15, 0)])
  expect world.net(:around(copy host_of(world).body.at)) == 1

  // It may be back in the party before the blow is due.
  world.run_for(each(0, 1))
  world.put_back(:sergeant)
  world.take_step()
  expect PartyReport.of(world.parties[0]).companions.map(fish => fish.taken) == [2]
  world.run_until(now => now.parties[0].temper.swing is none)
  expect world.parties[0].punches == 0 and host_of(world).memory.of(0).punches == 0
  expect world.logbook.current.count(:punched(:sergeant)) == 0

  world.run_until(now => now.parties[0].punches == 1)
  expect host_of(world).memory.of(0) == Acquaintance { taken: 2, punches: 1 }
}

test "a swing still lands if it's another fish that's netted" {
  var scene = with_a_swing_begun()
  scene.add_fish(2, :grouper, vec2(-1, -1), :idle)
  var world = world_of(scene)
  expect world.net(:all_of(:grouper)) > 0
  world.run_for(1)
  expect world.parties[0].punches == 1
}

test "a fish that's netted as it tumbles from a punch still shuns that octopus" {
  var world = world_of(with_a_swing_begun(), rivals: [vec2(-15, 0)])
  world.run_until(now => now.parties[0].punches == 1)
  expect world.net(:around(copy host_of(world).body.at)) == 1
  world.put_back(:sergeant)

  returned = copy world.strays.last() else panic("it's back")
  expect returned.fish.body.distance_to(host_of(world).body.at) < 2.5
  world.run_until(now => not ids_of(now.strays).has(0))
  expect world.parties.find_where(party => party.companions.any(fish => fish.id == 0)) is some(host)
    and host != 0
}

// Each sergeant on the reef, with its place.
fn sergeants_in(world: World) -> List<(FishId, Vec2)> {
  everyone = world.parties.flat_map(party => party.companions) + world.strays.map(one => one.fish)
  everyone
    .filter(fish => fish.species is :sergeant)
    .map(fish => (fish.id, fish.body.at))
    .sorted_by(one => one.0)
}

test "the sergeants can be taken out, and come back to the same places however long they wait" {
  var world = World.opening()
  before = sergeants_in(world)
  expect world.net(:all_of(:sergeant)) == 188 and sergeants_in(world).is_empty()
  expect world.net(:all_of(:wrasse)) == 229
  world.run_for(each(0, 5))
  world.put_back(:sergeant)
  expect sergeants_in(world) == before and world.bucket.size == 229 and world.fish_count == 792
}

test "fish in the bucket count toward the limit, and can always be put back" {
  var world = World.opening()
  while world.release(:goatfish, vec2(0, 0)) {}
  expect world.fish_count == 1998 and world.net(:all_of(:sergeant)) == 188
  expect not world.release(:goatfish, vec2(0, 0))
  world.put_back(:sergeant)
  expect sergeants_in(world).size == 188 and world.bucket.is_empty()
}
