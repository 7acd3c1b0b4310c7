// Which fish the viewer lifts out of the reef.
import shading { Vec2 }
import ./fish { Fish }
import ./species { Species }

pub const net_reach: F32 = 3

pub type Sweep = around(Vec2) | all_of(Species)

pub fn Sweep.catches(self, fish: Fish) -> Bool {
  match self {
    :around(place) => fish.body.distance_to(place) <= net_reach
    :all_of(species) => fish.species == species
  }
}
