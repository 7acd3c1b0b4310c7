// The scoop, and what becomes of a party whose shrimp it takes.
import math { tau }
import shading { Vec2, direction }
import ../page/findings { Findings }
import ../page/report { diary_line }
import ../picture/shrimps
import ../rules/memory { Acquaintance }
import ./logbook { Line }
import ./reef { Reef }
import ./running { Running }
import ./scenes { Scene, mora, zish }
import ./species { Species }
import ./world { World, host_of, landing_in, small_world, world_of }

fn stories_in(world: World) -> List<Text> { Findings.of(world, none).marks.map(mark => mark.story) }

// A place that has crevices at each of these distances, to within two centimeters.
fn place_among(reef: Reef, distances: [F32]) -> (Vec2, List<Int>) {
  for middle in reef.crevices {
    for turn in 0..200 {
      at = middle + direction(F32(turn) / 200 * tau) * distances[0]
      found = distances.filter_map(
        meters => reef.crevices.find_where(other => ((other - at).length() - meters).abs() < 0.02)
      )
      if found.size == distances.size { return (at, found) }
    }
  }

  panic("the reef has such a place")
}

test "the scoop empties the crevices within three meters, and marks the logbook if it took any" {
  var scene = Scene.without_shrimp()
  (tap, crevices) = place_among(scene.habitat.reef, [1, 2.9, 3.1])
  for index, crevice in crevices { scene.stock(crevice, index + 2) }
  scene.add_fish(mora, :goatfish, tap, :idle)
  scene.add_stray(zish, :wrasse, tap)
  var world = world_of(scene)
  before = copy world
  var netted = copy world
  expect netted.net(:around(tap)) == 2 and netted.habitat == before.habitat

  expect world.scoop(tap) == 5
  books = copy world.habitat.ledger
  expect crevices.map(crevice => books.hidden[crevice]) == [0, 0, 4]
  expect (books.hidden.sum(), books.eaten, books.escaped) == (4, 0, 0)
  expect world.parties == before.parties and world.strays == before.strays

  expect world.scoop(tap) == 0 and stories_in(world) == ["Scooped up 5 shrimp."]

  // The other four are taken out too, or they might be flushed and hide in the patch.
  expect world.scoop(scene.habitat.reef.crevices[crevices[2]]) == 4
  world.run_for(11)
  later = copy world
  expect world.scoop(tap) == 0 and world == later and world.logbook.marks() == [0]
}

// Mora signals a crevice that has three shrimp, and her octopus is on its way there.
fn ready_to_rob() -> (World, Vec2) {
  var scene = Scene.without_shrimp()
  crevice = scene.stock_crevice(6, 3)
  scene.mora_signals_at(crevice)
  var world = world_of(scene)
  world.run_for(1)
  expect host_of(world).activity == :traveling(crevice)
  at = copy world.habitat.reef.crevices[crevice]
  (world, at)
}

// The octopus follows Mora until its pounce lands. This returns the diary's line for that.
fn follow_mora(edit world: World) -> Text? {
  world.run_until(now => {
    expect host_of(now).leader?.fish == mora
    landing_in(now) is not none
  })

  diary_line(try landing_in(world), world.parties[0])
}

test "a scout whose shrimp are scooped goes on signaling, and turns out wrong" {
  var (world, at) = ready_to_rob()

  // It's the same if the pounce has begun, so long as it hasn't landed.
  if each(false, true) {
    world.run_until(now => host_of(now).activity is :pouncing(_))
  }

  expect world.scoop(at) == 3
  expect follow_mora(edit world) == "Mora was wrong: nothing there."
  expect host_of(world).memory.of(mora) == Acquaintance { record: 44 }
  lines: [Line; 2] = [:led(:goatfish), :helped(:goatfish)]
  expect lines.map(line => world.logbook.current.count(line)) == [1, 0]
}

test "a scout is right after all if shrimp are hidden in its scooped crevice in time" {
  var (world, at) = ready_to_rob()
  expect world.scoop(at) == 3
  world.hide_shrimp(at)
  expect follow_mora(edit world) == "Mora was right: 4 shrimp flushed."
  expect host_of(world).memory.of(mora) == Acquaintance { record: 78, helped: 4 }
}

test "the scoop leaves fleeing shrimp to be eaten, or to hide again" {
  var (world, at) = ready_to_rob()
  _ = follow_mora(edit world)
  before = copy world
  expect world.parties[0].runaways.count(one => one.body.distance_to(at) < 1) == 3
  expect world.scoop(at) == 0 and world == before
  world.run_until(now => now.parties[0].runaways.is_empty())
  expect world.habitat.ledger.eaten + world.habitat.ledger.escaped == 3
}

test "shrimp that are hidden and scooped in one pause share a mark, and are gone for good" {
  var world = world_of(Scene.without_shrimp())
  (tap, _) = place_among(world.habitat.reef, [1, 2, 2.5])
  world.hide_shrimp(tap)
  expect shrimps.vanishing(world.habitat).size == 12
  expect world.scoop(tap) == 12 and shrimps.vanishing(world.habitat).is_empty()
  for species in Species.all { world.put_back(species) }
  expect world.habitat.ledger.hidden.sum() == 0
  expect stories_in(world) == ["Hid 12 shrimp. Scooped up 12 shrimp."]
}

test "shrimp on their way to a crevice outside the patch are neither scooped nor left undrawn" {
  var world = world_of(Scene.without_shrimp())
  (tap, crevices) = place_among(world.habitat.reef, [3.1])
  world.hide_shrimp(copy world.habitat.reef.crevices[crevices[0]])
  taken = world.scoop(tap)
  expect world.habitat.ledger.hidden[crevices[0]] == 4
  expect shrimps.vanishing(world.habitat).size == 12 - taken
}

test "new shrimp drift into a reef that has been scooped bare" {
  var world = small_world(1)
  for at in copy world.habitat.reef.crevices { _ = world.scoop(at) }
  expect world.habitat.ledger.hidden.sum() == 0
  world.run_for(10)
  expect world.habitat.ledger.hidden.sum() > 10
}
