// Which party a tap picks to watch.
import shading { vec2 }
import ../page/names
import ./running { Running }
import ./scenes { Scene, mora }
import ./world { World, small_world, world_of }

test "on the opening reef, a tap on an octopus's mantle picks it, though another's fish is nearer" {
  world = World.opening()
  for name in [
    "Polly the Stern",
    "Rufus the Curious",
    "Ondine the Quick",
    "Ottilie the Bold",
    "Ottilie the Watchful",
  ] {
    body = world.parties.first_where(
      party => names.of_octopus(party.octopus.id) == name
    )?.octopus.body else panic("the reef has that octopus")
    expect names.of_octopus(world.party_picked_at(body.at + body.facing * 0.5)) == name
  }
}

test "a tap on a fish picks another party's octopus if that's within a meter, and else its own" {
  (meters, picked): (F32, Int) = each((0.9, 1), (1.0, 1), (1.1, 0))
  var scene = Scene()
  scene.add_fish(mora, :goatfish, vec2(meters, 200), :idle)
  world = world_of(scene, rivals: [vec2(0, 200)])
  expect world.party_picked_at(vec2(meters, 200)) == picked
}

test "a tap between two octopuses picks the nearer, even if the other's fish is right under it" {
  var scene = Scene()
  tap = vec2(-0.7, 0)
  scene.add_fish(mora, :goatfish, tap, :idle)
  world = world_of(scene, rivals: [tap - vec2(0, 0.4)])
  expect world.party_picked_at(tap) == 1
}

test "a tap that's over a meter from every octopus picks the party of the nearest animal in one" {
  var world = small_world(1), by_fish = 0
  world.run_for(20)
  var dice = copy world.habitat.dice
  for _ in 0..2000 {
    tap = vec2(dice.between(-40, 40), dice.between(-30, 30))
    octopuses =
      world.parties.map(party => ((party.octopus.body.at - tap).length(), party.octopus.id))
    fish = world.parties.flat_map(
      party => party.companions.map(one => ((one.body.at - tap).length(), party.octopus.id))
    )
    if octopuses.any(one => one.0 <= 1) { continue }
    expect world.party_picked_at(tap) == (octopuses + fish).min()?.1
    if world.party_picked_at(tap) != octopuses.min()?.1 { by_fish += 1 }
  }

  expect by_fish > 100
}
