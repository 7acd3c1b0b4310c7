// A party that a test puts just so. It can take its steps alone, or in the world that `world_of`
// makes round it.
import shading { Vec2, vec2 }
import ../rules/ledger { CreviceId, Ledger }
import ../rules/memory { Acquaintance, FishId }
import ./body { Body }
import ./fish { Errand, Fish }
import ./habitat { Habitat }
import ./octopus { Octopus }
import ./party { Party }
import ./reef { Reef, small_radius }
import ./running { Running }
import ./species { Species }
import ./stray { Stray }

pub const scene_tick: F32 = 0.05

// The page gives these names to these two fish. Mora is a goatfish, and Zish is a wrasse.
pub const mora = 126
pub const zish = 40

// Only the party takes steps. So no shrimp drift in, all the news is kept, and `strays` stay as
// they were when they left.
pub data Scene { party: Party, habitat: Habitat, strays: List<Stray> = [] }

// Octopus 4 rests in the middle of a small reef.
pub fn Scene.new() -> Scene {
  Scene {
    party: Party { octopus: Octopus { id: 4, body: body_at(Vec2.zero()) } },
    habitat: Habitat(Reef(small_radius), 1),
  }
}

pub fn Scene.without_shrimp() -> Scene {
  var scene = Scene()
  scene.habitat.ledger = Ledger(scene.habitat.reef.crevices.size)
  scene
}

pub fn body_at(at: Vec2) -> Body { Body { at, facing: vec2(1, 0) } }

// ## Shrimp

// The nearest empty crevice that's at least this far from the octopus.
pub fn Scene.empty_crevice(self, meters: F32) -> CreviceId {
  reef = @habitat.reef
  reef.nearest_crevices(@party.octopus.body.at, reef.crevices.size).first_where(
    crevice => @habitat.ledger.hidden[crevice] == 0
      and @party.octopus.body.distance_to(reef.crevices[crevice]) >= meters
  ) else panic("the reef has such a crevice")
}

pub fn Scene.stock(edit self, crevice: CreviceId, shrimp_count: Int) {
  for _ in 0..shrimp_count { @habitat.ledger.settle(crevice) }
}

// Hides this many shrimp in the nearest empty crevice that's at least this far from the octopus.
pub fn Scene.stock_crevice(edit self, meters: F32, shrimp_count: Int) -> CreviceId {
  crevice = @empty_crevice(meters)
  @stock(crevice, shrimp_count)
  crevice
}

// ## Fish

pub fn Scene.add_fish(edit self, id: FishId, species: Species, at: Vec2, errand: Errand) {
  @party.companions.push(Fish { id, species, body: body_at(at), errand })
}

pub fn Scene.add_stray(edit self, id: FishId, species: Species, at: Vec2) {
  @strays.push(Stray { fish: Fish { id, species, body: body_at(at) } })
}

// A scout arrives at this crevice, and signals. Any but Zish is a goatfish.
pub fn Scene.signal_at(edit self, id: FishId, crevice: CreviceId) {
  species: Species = if id == zish { :wrasse } else { :goatfish }
  @add_fish(id, species, @habitat.reef.crevices[crevice] + vec2(0.8, 0), :signaling(crevice))
}

// Mora has been right once before, so she has a better record than any stranger.
pub fn Scene.mora_signals_at(edit self, crevice: CreviceId) {
  @party.octopus.memory.note_signal(mora, 1)
  expect @memory_of(mora) == Acquaintance { record: 67 }
  @signal_at(mora, crevice)
}

pub fn Scene.memory_of(self, fish: FishId) -> Acquaintance { @party.octopus.memory.of(fish) }

// ## Time

pub fn Scene.step(edit self) { @strays.append(@party.step(edit @habitat, scene_tick)) }

pub Scene is Running {
  steps_a_second = 20
  fn take_step(edit self) { @step() }
}
