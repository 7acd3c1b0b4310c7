// Most tests use a reef of this size, which has 18 octopuses.
pub const small_radius = vec2(32, 22)

test "the reef has room for hundreds of parties, and no two crevices touch" {
  reef = Reef(full_radius)
  expect reef.crevices.size > 1500
  expect reef.crevices.all(at => reef.crevices_within(at, 0.9).size == 1)
}

test "the nearest crevices are those that a search of them all finds" (x: i8, y: i8) {
  reef = Reef(vec2(24, 16))
  at = vec2(F32(x), F32(y)) * 0.3
  distances = reef.crevices.map(place => (place - at).length())
  expect reef.nearest_crevices(at, 5).map(crevice => distances[crevice]) == distances.sorted()[..5]
}

test "every crevice has four others to flee to" {
  reef = Reef(full_radius)
  for crevice, exits in reef.exits { expect exits.size == 4 and not exits.has(crevice) }
}
