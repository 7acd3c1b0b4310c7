// Where the page's tests look in the picture, and what things look like there.
import math { tau }
import shading { Vec2, direction }
import test_tabs { TestColor }
import ./life/species { Species }
import ./life/world { World }
import ./rules/ledger { CreviceId }

// ## Where to look

// Skin has freckles and stripes, so a test looks at seven places along a line.
pub fn line(from: Vec2, step: Vec2) -> List<Vec2> { List.filled_by(7, k => from + step * F32(k)) }

pub fn round_about(center: Vec2, radius: F32, count: Size = 24) -> List<Vec2> {
  List.filled_by(count, k => center + direction(F32(k) / F32(count) * tau) * radius)
}

// The middle of the nearest crevice that will do, of those that have nothing else drawn round them.
pub fn quiet_crevice(world: World, is_wanted: fn(CreviceId) -> Bool) -> Vec2? {
  reef = world.habitat.reef
  quiet = reef.nearest_crevices(Vec2.zero(), reef.crevices.size)
    .first_where(crevice => is_wanted(crevice) and is_quiet(world, reef.crevices[crevice]))
  reef.crevices[try quiet]
}

// Whether no animal is within five meters of this place, and no track within four, since a faded
// red one is as pink as a shrimp.
fn is_quiet(world: World, at: Vec2) -> Bool {
  world.strays.all(stray => stray.fish.body.distance_to(at) > 5)
    and world.parties.all(
      party => party.distance_to(at) > 5
        and party.runaways.all(runaway => runaway.body.distance_to(at) > 5)
        and party.track.prints.all(print => (print.at - at).length() > 4)
    )
}

// ## Colors

pub table looks_like(species: Species, color: TestColor) -> Bool {
  :goatfish | _ => color.r > 220 and color.g > 180 and color.b < 190
  :wrasse   | _ => color.r > 170 and color.g < 150 and color.b > 220
  :grouper  | _ => color.r < 170 and color.b > 190 and color.b > color.r + 70
  :sergeant | _ => color.r > 200 and color.g > 200 and color.b > 200
}

// The mesh of the scoop's ring is reddish too, but has less blue.
pub fn is_shrimp_pink(color: TestColor) -> Bool {
  color.r > 150 and color.r > color.g + 15 and color.r > color.b + 15 and color.b > color.g - 15
}
