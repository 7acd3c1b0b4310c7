import shading { Vec2 }
import test_tabs { TestColor, open_tab }
import ./life/octopus { Octopus }
import ./life/species { Species }
import ./life/world { World }
import ./page/camera { Camera }
import ./picture/shapes { is_in_view }
import ./viewer { Viewer }

with test_tabs

fn octopus_in_view(world: World, camera: Camera, is_wanted: fn(Octopus) -> Bool) -> Octopus? {
  world.parties
    .map(party => party.octopus)
    .first_where(one => is_in_view(camera.view(), one.body.at, -1) and is_wanted(one))
}

// The skin has pale freckles, so a test looks at seven places and goes by most of them.
fn on_mantle(one: Octopus) -> List<Vec2> {
  List.filled_by(7, k => one.body.at + one.body.facing * (0.3 + F32(k) * 0.06))
}

test "a browser with no GPU is told so" {
  tab = open_tab("/")
  expect tab.is_visible("This reef needs a browser that has WebGPU.")
}

test "an octopus is sandy orange at rest, and flushes scarlet as it pounces" {
  set_time_limit(3m)
  var viewer = Viewer()
  calm = viewer.wait_for(
    (world, camera) => octopus_in_view(world, camera, one => one.activity is :resting)
  )
  expect viewer.colors_at(on_mantle(calm))
      .count(skin => skin.r > 200 and skin.g > 120 and skin.b < skin.g)
    >= 4

  pouncing =
    viewer.wait_for((world, camera) => octopus_in_view(world, camera, one => one.spread() == 1))
  expect viewer.colors_at(on_mantle(pouncing)).count(skin => skin.r > 200 and skin.g < 120) >= 4
}

table looks_like(species: Species, color: TestColor) -> Bool {
  :goatfish | _ => color.r > 220 and color.g > 180 and color.b < 190
  :wrasse   | _ => color.r > 170 and color.g < 150 and color.b > 220
  :grouper  | _ => color.r < 170 and color.b > 190 and color.b > color.r + 70
  :sergeant | _ => color.r > 200 and color.g > 200 and color.b > 200
}

test "each species of fish is drawn in its own color" {
  set_time_limit(3m)
  var viewer = Viewer()
  for species in Species.all {
    fish = viewer.wait_for(
      (world, camera) => world.parties
        .flat_map(party => party.companions)
        .first_where(
          one => one.species == species
            and is_in_view(camera.view(), one.body.at, -1)
            and one.body.velocity.length() < 0.5
        )
    )
    back = List.filled_by(5, k => fish.body.at + fish.body.facing * (F32(k) * 0.04))
    expect viewer.colors_at(back).any(color => looks_like(species, color))
  }
}
