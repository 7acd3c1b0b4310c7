// The party that the viewer is watching, and all that the page shows about it.
import shading { Vec2, vec2 }
import ../life/species { Species }
import ../life/world { World }
import ../rules/ledger { OctopusId }
import ./camera { Camera }
import ./lens
import ./names
import ./report { PartyReport, diary_line }

const diary_lines = 3

// A name that floats under an animal. The octopus has no `species`.
pub data Tag { key name: Text, species: Species?, pixel: Vec2 }

pub var watched: OctopusId = 0
pub var party_report: PartyReport? = none
pub var tags: List<Tag> = []

// The newest line comes first.
pub var diary: List<Text> = []

pub fn begin(world: World) {
  @diary = []
  watch(world, world.liveliest_party())
  lens.jump_to(world.parties[@watched].octopus.body.at)
}

pub fn watch(world: World, id: OctopusId) {
  if id != @watched { @diary = [] }
  @watched = id
  lens.follow_party()
  refresh_report(world)
}

pub fn refresh_report(world: World) { @party_report = PartyReport.of(world.parties[@watched]) }

// Call this once after each step.
pub fn write_diary(world: World) {
  for event in world.habitat.news {
    if event.time != world.habitat.time { continue }
    line = diary_line(event.what, world.parties[@watched]) else continue
    @diary.insert(0, line)
    @diary.truncate(diary_lines)
  }
}

// From far away the fish's names would only be a heap, so they're left out.
pub fn place_tags(world: World, camera: Camera) {
  party = world.parties[@watched]
  under_octopus = camera.pixel_of(party.octopus.body.at + vec2(0, 1.15))
  var placed: List<Tag> = [
    Tag { name: names.of_octopus(@watched), species: none, pixel: under_octopus },
  ]
  for fish in party.companions {
    if camera.scale < 28 { break }
    pixel = camera.pixel_of(fish.body.at + vec2(0, 0.42))
    placed.push(Tag { name: names.of_fish(fish.id), species: fish.species, pixel })
  }

  @tags = placed
}
