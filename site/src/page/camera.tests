test "a drag carries the reef along with it" {
  var camera = Camera { scale: 50 }
  camera.follow(Motion { x: 300, y: 200, dx: 100, dy: -50 })
  expect (camera.center - vec2(-2, 1)).length() < 0.001
}

test "zooming keeps the place under the pointer still" {
  var camera = Camera {}
  place = camera.place_under(vec2(900, 100))
  camera.follow(Motion { x: 900, y: 100, scale: 2 })
  expect camera.scale == Camera {}.scale * 2
  expect (camera.pixel_of(place) - vec2(900, 100)).length() < 0.01
}

test "zooming all the way out shows the whole reef" {
  var camera = Camera { center: vec2(90, -50) }
  camera.follow(Motion { x: 0, y: 0, scale: 0 })
  (top_left, bottom_right) = (camera.pixel_of(full_radius * -1), camera.pixel_of(full_radius))
  expect top_left.x >= 0 and top_left.y >= 0 and bottom_right.x <= 1280 and bottom_right.y <= 800
}

type Side = Int where 200 <= it <= 4000

test "the whole reef goes on just fitting, however the window changes" (sizes: List<(Side, Side)>) {
  var camera = Camera {}
  camera.follow(Motion { x: 0, y: 0, scale: 0 })
  for (width, height) in sizes {
    camera.resize(vec2(F32(width), F32(height)))
    filled = (camera.pixel_of(full_radius) - camera.pixel_of(full_radius * -1)) / camera.window
    expect 0.9 < max(filled.x, filled.y) <= 1 and camera.center.length() < 0.01
  }
}

test "a closer view keeps its scale when the window changes" (width: Side, height: Side) {
  var camera = Camera { center: vec2(5, 5) }
  camera.resize(vec2(F32(width), F32(height)))
  expect camera.scale == Camera {}.scale and camera.center == vec2(5, 5)
}
