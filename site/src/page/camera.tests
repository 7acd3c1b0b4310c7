import ../life/world { World }

test "a drag carries the reef along with it" {
  var camera = Camera { scale: 50 }
  camera.pan_and_zoom(Motion { x: 300, y: 200, dx: 100, dy: -50 })
  expect (camera.center - vec2(-2, 1)).length() < 0.001
}

test "zooming keeps the place under the pointer still" {
  var camera = Camera {}
  place = camera.place_under(vec2(900, 100))
  camera.pan_and_zoom(Motion { x: 900, y: 100, scale: 2 })
  expect camera.scale == Camera {}.scale * 2
  expect (camera.pixel_of(place) - vec2(900, 100)).length() < 0.01
}

test "zooming all the way out shows the whole reef" {
  var camera = Camera { center: vec2(90, -50) }
  camera.pan_and_zoom(Motion { x: 0, y: 0, scale: 0 })
  (top_left, bottom_right) = (camera.pixel_of(full_radius * -1), camera.pixel_of(full_radius))
  expect top_left.x >= 0 and top_left.y >= 0 and bottom_right.x <= 1280 and bottom_right.y <= 800
}

type Side = Int where 200 <= it <= 4000

test "the whole reef goes on just fitting, however the window changes" (sizes: List<(Side, Side)>) {
  var camera = Camera {}
  camera.pan_and_zoom(Motion { x: 0, y: 0, scale: 0 })
  for (width, height) in sizes {
    camera.resize(vec2(F32(width), F32(height)))
    filled = (camera.pixel_of(full_radius) - camera.pixel_of(full_radius * -1)) / camera.window
    expect 0.9 < max(filled.x, filled.y) <= 1 and camera.center.length() < 0.01
  }
}

test "a closer view keeps its scale when the window changes" (width: Side, height: Side) {
  var camera = Camera { center: vec2(5, 5) }
  camera.resize(vec2(F32(width), F32(height)))
  expect camera.scale == Camera {}.scale and camera.center == vec2(5, 5)
}

// Each starts in the middle of the reef, and so has to catch up first.
test "once a camera has caught up, any octopus on the reef stays in the clear, at either pace" {
  set_time_limit(5m)
  speed: F32 = each(1, 3)
  var world = World.opening(), cameras = List<(Camera, Int)>()
  for window in [vec2(568, 260), vec2(320, 568), vec2(705, 700), vec2(900, 600), vec2(1280, 800)] {
    camera = Camera { window, scale: Camera { window }.party_scale() }
    for id in 0..world.parties.size { cameras.push((camera, id)) }
  }

  for step in 0..1800 {
    before = world.parties.map(party => party.octopus.body.at)
    world.step(speed / 60)
    for edit one in cameras {
      at = world.parties[one.1].octopus.body.at
      one.0.follow_octopus(before[one.1], at, 1.0 / 60.0)
      off_middle = (one.0.pixel_of(at) - one.0.window / 2).length()
      if step > 300 { expect off_middle <= one.0.clear_reach() + 0.1 }
    }
  }
}

test "a camera glides over to a party that's far off, and doesn't jump" {
  var camera = Camera { window: vec2(568, 260), scale: 36 }
  camera.follow_octopus(vec2(50, 0), vec2(50, 0), 1.0 / 60.0)
  expect 1 < camera.center.x < 1.5
}
