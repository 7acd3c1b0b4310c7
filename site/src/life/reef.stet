// The lie of the reef: its depth, its rock, and the crevices in the rock.
// Places are in meters from the middle of the reef, seen from above, with y running down the page.
import shading { Vec2, noise, random, smoothstep, vec2 }
import ../rules/ledger { CreviceId }

// Half of the whole reef's width and height. Most tests use a smaller one.
pub const full_radius = vec2(112, 70)

// The reef is cut into square cells, and each has at most one crevice.
const cell_size: F32 = 2.1

const exit_count = 4

// A crevice's `exits` are the other crevices that its shrimp will flee to, with the nearest first.
pub type Reef {
  pub readonly radius: Vec2,
  pub readonly crevices: List<Vec2>,
  pub readonly exits: List<List<CreviceId>> = [],
  columns: Int,
  rows: Int,
  cells: List<CreviceId?>,
}

// This is 0 over the reef, and rises to 1 where it drops away into the open sea.
pub fn drop_off(radius: Vec2, at: Vec2) -> F32 {
  part = (at / radius).abs()
  roundness = (part.x.powi(3) + part.y.powi(3) + 0.0001).pow(0.333)
  smoothstep(0.84, 1.04, roundness + (noise(at * 0.045 + 40) - 0.5) * 0.2)
}

// This is positive on rock, and negative on sand. The shaders draw the rock from it too.
pub fn rockiness(radius: Vec2, at: Vec2) -> F32 {
  // Each scale of noise is turned a different way, which hides its grid.
  ridges = noise(at.rotate(vec2(0.034, 0.021)) + 70)
  heads = noise(at.rotate(vec2(0.22, -0.27)) + 130)
  lobes = noise(at.rotate(vec2(0.7, 0.47)) + 210)
  ridges * 0.2 + heads * 0.58 + lobes * 0.22 - 0.535 - drop_off(radius, at) * 0.3
}

// Two random numbers from 0 to 1, which are always the same for the same seed.
pub fn scatter(seed: Int) -> Vec2 { vec2(random(seed *% 2), random(seed *% 2 +% 1)) }

pub fn Reef.new(radius: Vec2) -> Reef {
  columns = (radius.x * 2 / cell_size).to_int_clamped()
  rows = (radius.y * 2 / cell_size).to_int_clamped()
  var crevices = List<Vec2>(), cells = List<CreviceId?>()
  for cell in 0..columns * rows {
    corner = vec2(F32(cell % columns), F32(cell / columns))
    at = (corner + scatter(cell) * 0.56 + 0.22) * cell_size - radius
    if rockiness(radius, at) > 0.02 and drop_off(radius, at) < 0.5 {
      cells.push(crevices.size)
      crevices.push(at)
    } else {
      cells.push(none)
    }
  }

  var reef = Reef { radius, crevices, columns, rows, cells }
  reef.exits = reef.crevices.map(at => reef.exits_from(at))
  reef
}

// A shrimp won't stop in a crevice that's still within the octopus's reach.
fn Reef.exits_from(self, at: Vec2) -> List<CreviceId> {
  var exits = @nearest_crevices(at, exit_count + 9)
    .filter(exit => (@crevices[exit] - at).length() > cell_size)
  exits.truncate(exit_count)
  exits
}

// All the crevices that are no farther away than `reach`.
pub fn Reef.crevices_within(self, at: Vec2, reach: F32) -> List<CreviceId> {
  (first, last) = ((at + @radius - reach) / cell_size, (at + @radius + reach) / cell_size)
  var found = List<CreviceId>()
  for row in first.y.to_int_clamped(0, @rows - 1)..=last.y.to_int_clamped(0, @rows - 1) {
    for column in first.x.to_int_clamped(0, @columns - 1)..=last.x.to_int_clamped(0, @columns - 1) {
      crevice = @cells[row * @columns + column] else continue
      if (@crevices[crevice] - at).length() <= reach { found.push(crevice) }
    }
  }

  found
}

// The nearest `count` crevices, however far away they are, with the nearest first.
pub fn Reef.nearest_crevices(self, at: Vec2, count: Size) -> List<CreviceId> {
  require count <= @crevices.size and at.is_finite()

  var reach = cell_size * 2
  loop {
    var found = @crevices_within(at, reach)
    if found.size >= count {
      found.sort_by(crevice => (@crevices[crevice] - at).length())
      found.truncate(count)
      return found
    }

    reach *= 2
  }
}
