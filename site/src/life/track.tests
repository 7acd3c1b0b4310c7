import shading { vec2 }

test "a track has a footprint for each stride, and forgets the old ones" {
  var track = Track(3.0)
  for tick in 0..=20 { track.extend(vec2(F32(tick) * 0.25, 0), F64(tick) / 2, none) }
  expect track.prints.map(print => print.time) == [7.0, 8.0, 9.0, 10.0]
}
