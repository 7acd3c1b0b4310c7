import test_tabs { open_tab }
import ./life/octopus { Octopus }
import ./life/world { World }
import ./page/camera { Camera }
import ./picture/shapes { is_in_view }
import ./viewer { Viewer }

with test_tabs

fn octopus_in_view(world: World, camera: Camera, is_wanted: fn(Octopus) -> Bool) -> Octopus? {
  world.parties
    .map(party => party.octopus)
    .first_where(one => is_in_view(camera.view(), one.body.at, -1) and is_wanted(one))
}

test "a browser with no GPU is told so" {
  tab = open_tab("/")
  expect tab.is_visible("This reef needs a browser that has WebGPU.")
}

test "an octopus is sandy orange at rest, and flushes scarlet as it pounces" {
  set_time_limit(3m)
  var viewer = Viewer()
  calm = viewer.wait_for(
    (world, camera) => octopus_in_view(world, camera, one => one.activity is :resting)
  )
  skin = viewer.colors_at([calm.body.at + calm.body.facing * 0.45])[0]
  expect skin.r > 200 and skin.g > 120 and skin.b < skin.g

  pouncing =
    viewer.wait_for((world, camera) => octopus_in_view(world, camera, one => one.spread() == 1))
  flushed = viewer.colors_at([pouncing.body.at + pouncing.body.facing * 0.45])[0]
  expect flushed.r > 200 and flushed.g < 120
}
